// Chooses a research radar's next sweep. The control program keeps the antenna, the signal
// processing and the clock. It asks `next_order` what to do, and reports what happened.

must not panic

import ./src/antenna { Pointing, Sweep, scan_micros, travel_comes_first }
import ./src/cells {
  CellId, Track, Tracks, is_in_view, keeps_cells, keeps_following, keeps_others, keeps_scan_times,
  only_following_differs,
}
import ./src/choice { best_scan, earlier, no_cell_fits }
import ./src/following { Following, is_kept_up, stricter }
import ./src/physics { can_travel }
import ./src/planning { Opening, SectorScan, ends_by, ends_in_time }
import ./src/reports {
  Detection, Position, Refusal, Request, checked_interval, is_as_reported, is_as_requested,
  pointing_of,
}
import ./src/scans {
  allowed_sweep_is_safe, is_allowed, is_missed_by, is_whole_sky, never_points_into, plan_survey,
  sweeps_across, touches_a_zone,
}
import ./src/sectors { are_marked_for, is_scanned_by, whole_sky }
import ./src/settings { BadSettings, Settings, is_sound }
import ./src/sky { share_an_azimuth }
import ./src/under_way {
  ScanUnderWay, is_one_sweep_on, is_survey, is_within_two_periods, pattern_of,
}
import ./src/visits {
  are_rescheduled, best_visit, can_be_visited, is_due_later_in_view, next_due_time,
}

pub type Order =
  // Travel to this sweep of a sector scan with the transmitter off, run it, and report it.
  | sector(Sweep)
  // The same, for a sweep of a survey.
  | survey(Sweep)
  // Keep the transmitter off, and ask again at this time, or sooner if the cells change, you
  // change which are followed, or you request an extra sweep.
  | wait(Moment)

pub type Chooser {
  settings: Settings,
  survey: List<Sweep>,
  // When the next survey's first sweep should begin. It moves on once that survey has ended.
  survey_due: Moment,
  tracks: Tracks = Map(),
  scan: ScanUnderWay? = none,
  // The extra sweep that's waiting, since it's still to be ordered or has been dropped.
  request: Sweep? = none,
  latest_time: Moment? = none,
  first_survey: ProofOnly<Moment>,
}
  claim is_sound(@settings)
  claim not @survey.is_empty()
  claim is_whole_sky(@survey, @settings.survey.tilts, @settings.forbidden)
  claim every sweep in @survey { is_allowed(sweep, @settings.forbidden) }
  claim every sweep in @survey { sweep.speed == @settings.survey.speed }
  claim every sweep in @survey { @settings.survey.tilts.has(sweep.elevation) }
  claim if @request is some(sweep) {
    is_allowed(sweep, @settings.forbidden) and sweep.speed == @settings.sectors.pattern.speed
  }
  // **Requests.** None is left waiting for more time than there is between surveys.
  claim if @request is some(sweep) { fits_between_surveys(sweep, @survey, @settings) }
  // **Schedule.** However many surveys were late or missed, the next is due at a scheduled time.
  claim is_scheduled(@survey_due, @first_survey, @settings.survey_period)
  claim if @scan is some(scan) {
    every sweep in scan.remaining {
      is_allowed(sweep, @settings.forbidden) and sweep.speed == pattern_of(scan, @settings).speed
    }
  }
  // **Surveys.** A sweep only leaves one by being reported.
  claim if @scan is some(scan) and scan.kind is :survey {
    scan.sector == whole_sky and scan.reported + scan.remaining == @survey
  }
  // An extra sweep has no targets, and could go back to waiting.
  claim if @scan is some(scan) and scan.kind is :extra_sweep {
    scan.remaining.size == 1
      and fits_between_surveys(scan.remaining[0], @survey, @settings)
      and every _, track in @tracks { not track.is_target }
  }
  // Any other scan sweeps all that's allowed of its azimuths.
  claim if @scan is some(scan) and scan.kind is not :extra_sweep {
    lowest = pattern_of(scan, @settings).tilts[0]
    sweeps_across(scan.reported + scan.remaining, scan.sector.azimuths, lowest, @settings.forbidden)
  }
  // **Targets.** The scan that's under way passes over each of them, if it's run to its end.
  claim every _, track in @tracks {
    if track.is_target and @scan is some(scan) {
      tilts = pattern_of(scan, @settings).tilts
      is_scanned_by(scan.reported + scan.remaining, track.origins, tilts, @settings.forbidden)
    }
  }
  // A scan with a sweep given up has none, whatever is reported about cells afterward.
  claim if @scan is some(scan) and scan.has_gap {
    every _, track in @tracks { not track.is_target }
  }
  claim every id, track in @tracks { track.cell.id == id }
  // No cell was scanned in the future.
  claim every _, track in @tracks { @latest_time is some(latest) and track.last_scan <= latest }
  // No followed cell is ever due more than its interval ahead.
  claim every _, track in @tracks {
    if track.following is some(following) {
      @latest_time is some(latest) and following.due <= latest + following.interval
    }
  }
  claim every method {
    identical(@settings, old @settings)
      and @survey == old @survey
      and @first_survey == old @first_survey
  }
  // Only a sweep that's finished or given up moves a survey along, or the time of the next one.
  claim every method except [finish_sweep, give_up_sweep, move_past] {
    @survey_due == old @survey_due and if is_survey(old @scan) { identical(@scan, old @scan) }
  }
  // No report about cells drops or skips a sweep.
  claim every method except [next_order, drop_scan, finish_sweep, give_up_sweep, move_past] {
    identical(@scan, old @scan)
  }
  // Only a report about cells adds one, removes one, or changes its angles or growth.
  claim every method except [report_cell, split_cell, merge_cells, remove_cell] {
    keeps_cells(old @tracks, @tracks)
  }
  // Only a call that's given the time moves the clock.
  claim every method except [
    next_order,
    finish_sweep,
    give_up_sweep,
    move_past,
    report_cell,
    follow_cell,
  ] { @latest_time == old @latest_time }
  // No sweep, and no report of a cell's shape, changes an interval or a due time.
  claim every method except [
    next_order,
    follow_cell,
    stop_following,
    split_cell,
    merge_cells,
    remove_cell,
  ] { keeps_following(old @tracks, @tracks) }
  // No sweep, and no report about cells, loses a request or brings one back.
  claim every method except [next_order, drop_scan, request_sweep, withdraw_request] {
    @request == old @request
  }
  // **Requests.** One that's accepted is waiting or under way, until it's finished, given up,
  // withdrawn or replaced. Nothing but a new request brings it back after that.
  claim every method except [
    finish_sweep,
    give_up_sweep,
    move_past,
    request_sweep,
    withdraw_request,
  ] { @outstanding_request() == (old self).outstanding_request() }

// A Moment stops this many microseconds either side of the clock's zero, which is 18,000 years.
const end_of_time = 1 << 59

spec fn is_scheduled(time: Moment, first: Moment, period: Duration) -> Bool {
  time >= first
    and period > 0s
    and ((time.micros() - first.micros()) % period.micros() == 0 or time.micros() == end_of_time)
}

spec fn request_fits(request: Sweep?, opening: Opening, settings: Settings) -> Bool {
  request is some(sweep) and ends_in_time(opening, [sweep], settings.antenna)
}

// Makes a chooser whose surveys are due at `first_survey`, and once in each period from then on.
export fn Chooser.new(settings: Settings, first_survey: Moment) -> Chooser fails BadSettings {
  claim if succeeds {
    identical(result.settings, settings)
      and result.survey_due == first_survey
      and result.first_survey == first_survey
  }

  claim if succeeds {
    result.tracks.is_empty() and result.scan is none and result.latest_time is none
  }

  claim if succeeds { result.request is none }

  // Sound settings are accepted if there's something to survey, and that fits in its period.
  claim if plan_survey(settings.survey, settings.forbidden) returns sweeps {
    succeeds
      == (is_sound(settings)
        and sweeps.last() is some(last)
        and settings.antenna.scan_time(last.end(), sweeps) <= settings.survey_period)
  }

  // The survey that's kept is one that fits.
  claim if succeeds and result.survey.last() is some(last) {
    settings.antenna.scan_time(last.end(), result.survey) <= settings.survey_period
  }

  if settings.mistake() is some(mistake) { fail mistake }

  survey = plan_survey(settings.survey, settings.forbidden)
  if survey.is_empty() { fail :whole_survey_forbidden }

  // Starting from its own end counts the travel between one survey and the next.
  time = settings.antenna.scan_time(survey[survey.size - 1].end(), survey)
  if time > settings.survey_period { fail :survey_too_long(time) }
  Chooser { settings, survey, survey_due: first_survey, first_survey: proof_only(first_survey) }
}

// Returns when the next survey should begin, or when the one that's under way should have.
export fn Chooser.survey_due(self) -> Moment {
  claim result == @survey_due

  @survey_due
}

// Says what the radar should do now. Ask whenever the antenna is free. A sweep that was neither
// finished nor given up is taken to have failed, and may be ordered again.
export fn Chooser.next_order(edit self, now: Moment, antenna: Position) -> Order fails Refusal {
  spec opening = Opening {
    now,
    from: pointing_of(antenna),
    survey_due: old @survey_due,
    to: (old @survey)[0].start(),
  }

  spec leaves_at = (old self).departure(opening.from)
  spec deadline = next_due_time(old @tracks, now, old @settings)
  spec due_visit = best_visit(old @tracks, opening, old @settings)

  // Whose turn it is, in order of precedence. Just one of these holds in a call that succeeds.
  spec surveys = succeeds and (is_survey(old @scan) or now >= leaves_at)
  spec resumes = succeeds
    and not surveys
    and old @scan is some(was)
    and ends_in_time(opening, was.remaining, old @settings.antenna)
  spec begins_extra =
    succeeds and not (surveys or resumes) and request_fits(old @request, opening, old @settings)
  spec is_free_for_cells = succeeds and not (surveys or resumes or begins_extra)

  // The scan that was under way still is.
  spec goes_on = is_survey(old @scan) or resumes

  claim fails == (antenna.checked() is none or (old self).is_past(now))
  claim if fails { identical(self, old self) } else { @latest_time == now }

  // **Forbidden directions.**
  claim if succeeds and result is :sector(sweep) | :survey(sweep) {
    never_points_into(@settings.forbidden, sweep)
      and @scan is some(scan)
      and sweep == scan.remaining[0]
  } by {
    if succeeds and result is :sector(sweep) | :survey(sweep) {
      allowed_sweep_is_safe(sweep, @settings.forbidden)
    }
  }

  // **Time.** The sweep and the rest of its scan leave time to reach the survey before it's due.
  claim if succeeds and result is :sector(_) {
    @scan is some(scan) and ends_in_time(opening, scan.remaining, @settings.antenna)
  }

  // The estimates take a sweep's speed on trust, so it has to be one that the motor can reach.
  claim if succeeds and result is :sector(sweep) | :survey(sweep) {
    sweep.speed <= @settings.antenna.azimuth.top_speed
  }

  // **Surveys.** One is ordered from the moment that the antenna has to leave for it, and not
  // before. It moves no due time, and its targets are all the cells in view when it begins.
  claim if succeeds {
    (result is :survey(_)) == surveys and is_survey(@scan) == surveys
  }

  claim if surveys and not goes_on {
    @scan?.remaining == @survey
      and keeps_following(old @tracks, @tracks)
      and every _, track in @tracks {
        track.is_target == is_in_view(track.cell, @settings.survey.tilts, @settings.forbidden)
      }
  }

  // **Progress.** A scan goes on from its first unreported sweep, with its targets and its age.
  claim if goes_on {
    identical(@scan, old @scan) and @request == old @request and identical(@tracks, old @tracks)
  }

  // One that's beginning takes no credit for an earlier one's sweeps, or its view of the cells.
  claim if succeeds and result is not :wait(_) and not goes_on {
    @scan is some(scan)
      and (scan.began == now and scan.reported.is_empty() and not scan.has_gap)
      and every _, track in @tracks { track.origins == [track.cell] }
  }

  // **Extra sweeps.** A request is used up as it's ordered. Until then it goes on waiting, and no
  // extra sweep begins. One that's dropped goes back to waiting, unless another request is.
  claim if begins_extra {
    result is :sector(sweep)
      and (sweep == old @request and @request is none)
      and @scan?.kind == :extra_sweep
      and keeps_following(old @tracks, @tracks)
  } else if succeeds and not goes_on {
    @request == (old self).outstanding_request() and @scan?.kind != :extra_sweep
  }

  // **Visits.** If a due cell could be visited, the radar doesn't wait or begin an ordinary scan.
  claim if is_free_for_cells {
    if due_visit is some(visit) {
      result is :sector(_)
        and @has_begun(visit.scan)
        and are_rescheduled(visit.core, old @tracks, @tracks, now, @settings)
    } else {
      keeps_following(old @tracks, @tracks)
        and every _, track in old @tracks { not can_be_visited(track, opening, @settings) }
    }
  } by {
    prove every id, track in old @tracks { @tracks.has(id) and @tracks[id].cell == track.cell }
  }

  // **Ordinary scans.** None is estimated to run past the due time of a followed cell in view.
  claim if is_free_for_cells and due_visit is none and result is :sector(_) {
    best_scan(old @tracks, opening, @settings, deadline) is some(scan)
      and @has_begun(scan)
      and every _, track in old @tracks {
        if is_due_later_in_view(track, now, @settings) {
          ends_by(track.following?.due, opening, scan.sweeps, @settings.antenna)
        }
      }
  }

  // **Waiting.** The radar never waits while there's time to scan a cell, before the survey and the
  // next due time.
  claim if succeeds and result is :wait(until) {
    is_free_for_cells
      and no_cell_fits(@tracks, opening, @settings, deadline)
      and until == min(leaves_at, deadline else leaves_at)
      and until > now
      and @scan is none
  }

  // **Scan times.** Ordering a scan, or dropping one, doesn't count as scanning anything.
  claim keeps_scan_times(old @tracks, @tracks)

  from = antenna.checked() else fail :bad_angle
  if @is_past(now) { fail :time_went_back }
  @latest_time = now

  // Nothing interrupts a survey.
  if @scan is some(scan) and scan.kind is :survey { return order_for(scan) }

  // A sector scan gives way to one, and is fitted again each time, in case the antenna was slow.
  departure = @departure(from)
  opening = Opening { now, from, survey_due: @survey_due, to: @survey[0].start() }
  if @scan is some(scan) and now < departure and opening.fits(scan.remaining, @settings.antenna) {
    return order_for(scan)
  }

  // Otherwise a new scan begins: a survey, an extra sweep, a visit or an ordinary scan, in that
  // order. If none can, the radar waits.
  @drop_scan()
  scan = if now >= departure {
    ScanUnderWay.survey(@survey, now)
  } else if @request is some(sweep) and opening.fits([sweep], @settings.antenna) {
    @request = none
    ScanUnderWay.extra_sweep(sweep, now)
  } else if best_visit(@tracks, opening, @settings) is some(visit) {
    visit.reschedule(edit @tracks, now, @settings)
    ScanUnderWay.for_cells(visit.scan, now)
  } else {
    next_due = next_due_time(@tracks, now, @settings)
    ordinary = best_scan(@tracks, opening, @settings, next_due)
      else return :wait(earlier(departure, next_due))
    ScanUnderWay.for_cells(ordinary, now)
  }

  scan.mark_targets(edit @tracks, @settings)
  order = order_for(scan)
  @scan = scan
  order
}

fn order_for(scan: ScanUnderWay) -> Order {
  if scan.kind is :survey { :survey(scan.next_sweep()) } else { :sector(scan.next_sweep()) }
}

// Drops the sector scan that's under way, if there is one. An extra sweep goes back to waiting,
// unless another request is.
fn Chooser.drop_scan(edit self) {
  proved require not is_survey(@scan)
  claim @scan is none and identical(@tracks, old @tracks)

  dropped = @scan.take() else return
  if dropped.kind is :extra_sweep and @request is none { @request = dropped.next_sweep() }
}

// Whether all of this visit or ordinary scan is under way. Its targets are the cells in view that
// its sector holds, and there's at least one.
spec fn Chooser.has_begun(self, planned: SectorScan) -> Bool {
  scan = @scan else return false
  scan.remaining == planned.sweeps
    and scan.sector == planned.sector
    and are_marked_for(scan.sector, @tracks, @settings.sectors.pattern.tilts, @settings.forbidden)
    and any _, track in @tracks { track.is_target }
}

// Reports that the sweep that was ordered has been run to its end. If it was the last of its scan,
// those of the scan's cells that still touch its sector count as scanned at `now`, unless the scan
// took more than two survey periods.
export fn Chooser.finish_sweep(edit self, now: Moment, sweep: Sweep) fails Refusal {
  claim fails == ((old self).is_past(now) or (old @scan)?.remaining[0] != sweep)
  claim if fails { identical(self, old self) } else { is_one_sweep_on(old @scan, @scan) }
  claim if succeeds { @latest_time == now }
  claim if old @scan is some(was) and @scan is some(scan) {
    scan.has_gap == was.has_gap and identical(@tracks, old @tracks)
  }

  // **Surveys.** Only one's last sweep moves the schedule on.
  claim @survey_due
    == if is_survey(old @scan) and @scan is none {
      next_survey_due(old @survey_due, @settings.survey_period, now)
    } else {
      old @survey_due
    }

  // No survey is skipped while it could still begin on time.
  claim if @survey_due - @settings.survey_period > old @survey_due {
    @survey_due - @settings.survey_period < now
  }

  // **Scan times.** Only a scan's last sweep changes any, within two survey periods of its first
  // order, and only for targets that touch its sector.
  claim every id, track in old @tracks {
    is_scanned = old @scan is some(scan)
      and @scan is none
      and is_within_two_periods(scan.began, now, @settings)
      and track.is_target
      and (scan.kind is :survey or share_an_azimuth(scan.sector.azimuths, track.cell.azimuths))
    @last_scan(id) == if is_scanned { now } else { track.last_scan }
  }

  // A scan with a sweep given up counts for no cell, and nor does an extra sweep.
  claim if old @scan is some(scan) and (scan.has_gap or scan.kind is :extra_sweep) {
    keeps_scan_times(old @tracks, @tracks)
  }

  // No cell counts as scanned unless finished sweeps passed over it, as it was when they began.
  claim every id, track in old @tracks {
    if @last_scan(id) != track.last_scan and old @scan is some(scan) {
      tilts = pattern_of(scan, @settings).tilts
      is_scanned_by(scan.reported + [sweep], track.origins, tilts, @settings.forbidden)
    }
  }

  // Nor does one count if it's now wholly in open sky that those sweeps never reached.
  claim every id, track in old @tracks {
    if @last_scan(id) != track.last_scan and old @scan is some(scan) {
      lowest = pattern_of(scan, @settings).tilts[0]
      not is_missed_by(scan.reported + [sweep], track.cell.azimuths, lowest, @settings.forbidden)
    }
  }

  ended = @move_past(now, sweep) else return
  if ended.is_stale(now, @settings) { return }

  for _, edit track in @tracks {
    if track.is_counted_in(ended.sector.azimuths) { track.last_scan = now }
  }
}

// Reports that the sweep that was ordered won't be run. Its scan goes on from the next sweep, but
// counts for no cell.
export fn Chooser.give_up_sweep(edit self, now: Moment, sweep: Sweep) fails Refusal {
  claim fails == ((old self).is_past(now) or (old @scan)?.remaining[0] != sweep)
  claim if fails { identical(self, old self) } else { is_one_sweep_on(old @scan, @scan) }
  claim if succeeds { @latest_time == now }
  claim if succeeds and @scan is some(scan) { scan.has_gap }

  // **Surveys.** One ends, and moves the schedule on, just as if the sweep had been finished.
  claim @survey_due
    == if is_survey(old @scan) and @scan is none {
      next_survey_due(old @survey_due, @settings.survey_period, now)
    } else {
      old @survey_due
    }

  // **Scan times.** None changes, even at a scan's last sweep.
  claim keeps_scan_times(old @tracks, @tracks)

  _ = @move_past(now, sweep)
  for _, edit track in @tracks { track.is_target = false }
  if edit @scan is some(scan) { scan.has_gap = proof_only(true) }
}

// Takes a sweep that's finished or given up off its scan, and returns the scan if that ends it. The
// end of a survey moves the schedule on.
fn Chooser.move_past(edit self, now: Moment, sweep: Sweep) -> ScanUnderWay? fails Refusal {
  if @is_past(now) { fail :time_went_back }
  edit scan = @scan else fail :not_ordered
  if scan.next_sweep() != sweep { fail :not_ordered }
  @latest_time = now

  if scan.remaining.size > 1 {
    spec whole = scan.reported + scan.remaining
    _ = scan.remaining.remove(0)
    scan.reported = proof_only(scan.reported + [sweep])
    prove scan.reported + scan.remaining == whole
    return none
  }

  if scan.kind is :survey {
    @survey_due = next_survey_due(@survey_due, @settings.survey_period, now)
  }

  @scan.take()
}

// Reports a new cell, or the latest shape and growth of a known one. The radar has only just seen a
// new cell, so `now` is its first scan time.
export fn Chooser.report_cell(edit self, now: Moment, detection: Detection) fails Refusal {
  claim fails == (detection.checked() is none or (old self).is_past(now))
  claim if fails { identical(self, old self) } else { @latest_time == now }
  claim if succeeds { is_as_reported(@tracks[detection.id].cell, detection) }
  claim if succeeds {
    @last_scan(detection.id) == ((old self).last_scan(detection.id) else now)
  }

  // **Targets.** A known cell stays as it was, and a new one isn't a target.
  claim if succeeds {
    @tracks[detection.id].is_target == ((old @tracks).get(detection.id)?.is_target else false)
  }

  claim if succeeds {
    track = @tracks[detection.id]
    if (old @tracks).get(detection.id) is some(known) {
      track.origins == known.origins
    } else {
      track.origins == [track.cell]
    }
  }

  claim keeps_others(old @tracks, @tracks, [detection.id])

  cell = detection.checked() else fail :bad_angle
  if @is_past(now) { fail :time_went_back }
  @latest_time = now
  @tracks.get_or_insert(cell.id, Track { cell, last_scan: now, origins: proof_only([cell]) }).cell =
    cell
}

// Reports that a cell has split in two. Both parts inherit its last scan time, and its interval and
// due time if it's followed. One of them may keep its id.
export fn Chooser.split_cell(edit self, parent: CellId, first: Detection, second: Detection)
    fails Refusal {
  // **Splits.**
  claim if succeeds {
    @last_scan(first.id) == (old self).last_scan(parent)
      and @last_scan(second.id) == (old self).last_scan(parent)
  }

  // **Following.**
  claim if succeeds {
    @following(first.id) == (old self).following(parent)
      and @following(second.id) == (old self).following(parent)
  }

  claim succeeds
    == (first.checked() is not none
      and second.checked() is not none
      and old @tracks.has(parent)
      and first.id != second.id
      and every id in [first.id, second.id] { id == parent or not (old @tracks).has(id) })
  claim if fails { identical(self, old self) }
  claim if succeeds {
    @tracks.has(parent) == (parent == first.id or parent == second.id)
  }

  claim if succeeds {
    every part in [first, second] { is_as_reported(@tracks[part.id].cell, part) }
  }

  // **Targets.** Both parts are targets if the cell was one.
  claim if succeeds {
    every id in [first.id, second.id] {
      @tracks[id].is_target == (old @tracks)[parent].is_target
        and @tracks[id].origins == (old @tracks)[parent].origins
    }
  }

  claim keeps_others(old @tracks, @tracks, [parent, first.id, second.id])

  first_cell = first.checked() else fail :bad_angle
  second_cell = second.checked() else fail :bad_angle
  track = @tracks.get(parent) else fail :unknown_cell
  if first.id == second.id { fail :id_in_use }
  if first.id != parent and @tracks.has(first.id) { fail :id_in_use }
  if second.id != parent and @tracks.has(second.id) { fail :id_in_use }

  @tracks.swap_remove(parent)
  @tracks[first.id] = Track { ..track, cell: first_cell }
  @tracks[second.id] = Track { ..track, cell: second_cell }
}

// Reports that two cells have become one, which may keep either id. It takes the earlier of their
// last scan times, since part of it has waited that long. It's followed if either was, with the
// shorter interval and the earlier due time.
export fn Chooser.merge_cells(edit self, first: CellId, second: CellId, merged: Detection)
    fails Refusal {
  claim if succeeds {
    @last_scan(merged.id) == min((old @tracks)[first].last_scan, (old @tracks)[second].last_scan)
  }

  // **Following.** Neither storm is lost or put off, and nothing is made up for the merged one.
  claim if succeeds {
    every id in [first, second] { is_kept_up((old self).following(id), @following(merged.id)) }
  }

  claim if succeeds and @following(merged.id) is some(following) {
    (any id in [first, second] { (old self).following(id)?.interval == following.interval })
      and any id in [first, second] { (old self).following(id)?.due == following.due }
  }

  claim succeeds
    == (merged.checked() is not none
      and first != second
      and (every id in [first, second] { (old @tracks).has(id) })
      and (merged.id == first or merged.id == second or not (old @tracks).has(merged.id)))
  claim if fails { identical(self, old self) }
  claim if succeeds {
    every id in [first, second] { @tracks.has(id) == (id == merged.id) }
  }

  claim if succeeds { is_as_reported(@tracks[merged.id].cell, merged) }

  // **Targets.** It's a target only if both cells were.
  claim if succeeds {
    @tracks[merged.id].is_target == every id in [first, second] { (old @tracks)[id].is_target }
  }

  claim if succeeds {
    @tracks[merged.id].origins == (old @tracks)[first].origins + (old @tracks)[second].origins
  }

  claim keeps_others(old @tracks, @tracks, [first, second, merged.id])

  cell = merged.checked() else fail :bad_angle
  first_track = @tracks.get(first) else fail :unknown_cell
  second_track = @tracks.get(second) else fail :unknown_cell
  if first == second { fail :id_in_use }
  if cell.id != first and cell.id != second and @tracks.has(cell.id) { fail :id_in_use }

  track = Track {
    cell,
    last_scan: min(first_track.last_scan, second_track.last_scan),
    following: stricter(first_track.following, second_track.following),
    is_target: first_track.is_target and second_track.is_target,
    origins: proof_only(first_track.origins + second_track.origins),
  }

  @tracks.swap_remove(first)
  @tracks.swap_remove(second)
  @tracks[cell.id] = track
}

// Reports that a cell has died, or left the radar's range. Until then, it's kept and revisited.
export fn Chooser.remove_cell(edit self, id: CellId) fails Refusal {
  claim fails == not (old @tracks).has(id)
  claim if fails { identical(self, old self) } else { not @tracks.has(id) }
  claim keeps_others(old @tracks, @tracks, [id])

  if not @tracks.has(id) { fail :unknown_cell }
  @tracks.swap_remove(id)
}

// Asks for a visit to the cell once in each interval, which is from 1 s to 1 hour. It's due at
// once. If it's followed already, it keeps its due time, unless that's more than the new interval
// ahead.
export fn Chooser.follow_cell(edit self, now: Moment, id: CellId, interval_micros: Int)
    fails Refusal {
  claim succeeds
    == (1_000_000 <= interval_micros <= 3_600_000_000
      and not (old self).is_past(now)
      and (old @tracks).has(id))
  claim if fails { identical(self, old self) } else { @latest_time == now }
  claim if succeeds {
    @following(id) is some(Following { interval, due })
      and interval.micros() == interval_micros
      and due
        == if (old self).following(id) is some(was) { min(was.due, now + interval) } else { now }
  }

  claim only_following_differs(old @tracks, @tracks)
  claim keeps_others(old @tracks, @tracks, [id])

  interval = checked_interval(interval_micros) else fail :bad_interval
  if @is_past(now) { fail :time_went_back }
  edit track = @tracks.get(id) else fail :unknown_cell
  due = if track.following is some(was) { min(was.due, now + interval) } else { now }
  track.following = Following { interval, due }
  @latest_time = now
}

// Stops following a cell, if it's followed. A visit that's under way goes on.
export fn Chooser.stop_following(edit self, id: CellId) fails Refusal {
  claim fails == not (old @tracks).has(id)
  claim if fails { identical(self, old self) } else { @following(id) is none }
  claim only_following_differs(old @tracks, @tracks)
  claim keeps_others(old @tracks, @tracks, [id])

  edit track = @tracks.get(id) else fail :unknown_cell
  track.following = none
}

// Returns the cell's interval and due time, or none if it's unknown or isn't followed.
export fn Chooser.following(self, id: CellId) -> Following? {
  claim if @tracks.has(id) { result == @tracks[id].following } else { result is none }

  @tracks.get(id)?.following
}

// Asks for one extra sweep, in place of any request that's waiting. It's ordered as a sector scan
// for no cell, ahead of any other, once the scan under way has ended and it fits before the survey.
export fn Chooser.request_sweep(edit self, request: Request) fails Refusal {
  claim succeeds
    == (request.checked(@settings.sectors.pattern.speed) is some(sweep)
      and is_allowed(sweep, @settings.forbidden)
      and fits_between_surveys(sweep, @survey, @settings))
  claim if fails { identical(self, old self) }
  claim if succeeds { @request is some(sweep) and is_as_requested(sweep, request) }
  claim identical(@tracks, old @tracks)

  sweep = request.checked(@settings.sectors.pattern.speed) else fail :bad_angle
  if touches_a_zone(sweep, @settings.forbidden) { fail :forbidden_direction }
  if not @fits_between_surveys(sweep) { fail :sweep_too_long }
  @request = sweep
}

// The extra sweep that's waiting, or else the one that's under way.
spec fn Chooser.outstanding_request(self) -> Sweep? {
  scan = @scan else return @request
  @request else if scan.kind is :extra_sweep { scan.remaining.first() } else { none }
}

// Whether a survey that's on time, then the sweep, and then the travel back to the survey's start,
// are all over before the next survey is due.
spec fn fits_between_surveys(sweep: Sweep, survey: [Sweep], settings: Settings) -> Bool {
  last = survey.last() else return false
  (antenna, start) = (settings.antenna, survey[0].start())

  // The antenna has already settled at the start when the survey is due.
  surveying = scan_micros(antenna, start, survey) - antenna.settling.micros()
  sweeping = antenna.sweep_time(last.end(), sweep).micros()
  returning = antenna.travel_time(sweep.end(), start).micros()
  surveying + sweeping + returning < settings.survey_period.micros()
}

// Computes the spec function of the same name.
fn Chooser.fits_between_surveys(self, sweep: Sweep) -> Bool {
  claim result == fits_between_surveys(sweep, @survey, @settings) by {
    travel_comes_first(@settings.antenna, sweep.end(), @survey)
  }

  // Starting from the sweep's own end counts the travel on to the survey.
  @settings.antenna.scan_time(sweep.end(), @survey + [sweep]) < @settings.survey_period
}

// Withdraws the request that's waiting, if there is one. An extra sweep that's under way goes on.
export fn Chooser.withdraw_request(edit self) {
  claim @request is none and identical(@tracks, old @tracks)

  @request = none
}

// Returns whether an extra sweep has been requested, and is still to be ordered or was dropped.
export fn Chooser.is_request_waiting(self) -> Bool {
  claim result == (@request is not none)

  @request is not none
}

// Returns when the cell was last scanned, or none if there's no such cell.
export fn Chooser.last_scan(self, id: CellId) -> Moment? {
  claim if @tracks.has(id) { result == @tracks[id].last_scan } else { result is none }

  @tracks.get(id)?.last_scan
}

// Returns the ids, in rising order, of the cells that the scan under way would count for if it
// ended now. There are none if no scan is under way.
export fn Chooser.cells_in_scan(self) -> List<CellId> {
  // These are the cells that `finish_sweep` claims to count.
  claim every id: CellId {
    result.has(id)
      == (@scan is some(scan)
        and @latest_time is some(now)
        and is_within_two_periods(scan.began, now, @settings)
        and @tracks.get(id) is some(track)
        and track.is_target
        and (scan.kind is :survey or share_an_azimuth(scan.sector.azimuths, track.cell.azimuths)))
  }

  claim every i in 1..result.size { result[i - 1] < result[i] }
  claim if @scan is some(scan) and (scan.has_gap or scan.kind is :extra_sweep) { result.is_empty() }

  scan = @scan else return []
  if @latest_time is some(now) and scan.is_stale(now, @settings) { return [] }
  @tracks.keys().filter(id => @tracks[id].is_counted_in(scan.sector.azimuths)).sorted()
}

// Returns when the next survey is due, given that the one that was due at `due` ended at `ended`.
// Surveys that were missed meanwhile aren't made up, since they'd all show the same sky.
fn next_survey_due(due: Moment, period: Duration, ended: Moment) -> Moment {
  require period > 0s
  claim if ended <= due + period { result == due + period } else { result - period < ended }
  claim ended <= result <= max(ended, due) + period

  // With the limits above, it's the first scheduled time after `due` that hasn't passed.
  claim is_scheduled(result, due, period)
  claim result > due or result.micros() == end_of_time

  due + max(ended - due, period).round_up(period)
}

// Returns when the antenna has to leave `from` to begin the next survey on time.
fn Chooser.departure(self, from: Pointing) -> Moment {
  spec allowed = @survey_due.micros() - result.micros()

  // It leaves time to get there and settle, with less than 2 µs to spare.
  claim if result.micros() > -end_of_time {
    can_travel(@settings.antenna, from, @survey[0].start(), allowed)
  }

  claim not can_travel(@settings.antenna, from, @survey[0].start(), allowed - 2)
  claim result <= @survey_due

  @survey_due - @settings.antenna.travel_time(from, @survey[0].start())
}

fn Chooser.is_past(self, time: Moment) -> Bool {
  claim result == (time < (@latest_time else time))

  @latest_time is some(latest) and time < latest
}
