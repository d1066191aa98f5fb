// Checks visits against a model that tries every group of due cells.

import ../site { at }
import ./antenna { Pointing, Sweep }
import ./cells { CellId }
import ./clouds { Cloud, Eighth, Patch, sector_around, site_with, subsets }
import ./sectors { tilts_up_to }
import ./sky { full_turn }

// A sector that fits, with the ids of the due cells that it holds. Of two that are otherwise equal,
// the one with the lower `turn` wins.
data Plan { sweeps: List<Sweep>, time: Duration, held: List<CellId>, turn: (Int, CellId, Int, Int) }

// Returns the plan for a group that begins with `leader`, if the rules allow it and it fits.
fn plan_for(
  group: [Cell],
  leader: Cell,
  due: [Track],
  opening: Opening,
  settings: Settings,
) -> Plan? {
  rules = settings.sectors
  sweeps = plan_sector(try sector_around(group, leader, rules), settings, opening.from.azimuth)
  time = try opening.fit(sweeps, settings.antenna)

  Sector { azimuths, top } = try sector_around(group, leader, SectorRules { ..rules, margin: 0 })
  height = tilts_up_to(rules.pattern.tilts, top).size
  held = due.map(track => track.cell).filter(cell => {
    reach = (cell.azimuths.start - azimuths.start).floor_mod(full_turn) + cell.azimuths.width
    min(reach, full_turn) <= azimuths.width
      and tilts_up_to(rules.pattern.tilts, cell.top).size <= height
  })

  turn = (Int(leader.azimuths.start), leader.id, Int(height), Int(azimuths.width))
  Plan { sweeps, time, held: held.map(cell => cell.id), turn }
}

fn model_visit(tracks: [Track], opening: Opening, settings: Settings) -> Plan? {
  due = tracks.filter(track => {
    track.following is some(following)
      and following.due <= opening.now
      and track.cell.is_in_view(settings.sectors.pattern.tilts, settings.forbidden)
  })

  fitting =
    due.filter(track => plan_for([track.cell], track.cell, due, opening, settings) is not none)
  (_, next) = try fitting.filter_map(track => (try track.following?.due, track.cell.id)).min()

  plans = subsets(due).flat_map(group => {
    cells = group.map(track => track.cell)
    cells.filter_map(leader => plan_for(cells, leader, due, opening, settings))
  })

  plans.filter(plan => plan.held.has(next)).min_by(plan => (-plan.held.size, plan.time, plan.turn))
}

// Most cells are due, often from the same time. The rest are just short of it, or aren't followed.
const due_times: [Duration?; 8] = [0s, 0s, 0s, -1us, -1us, -1h, 1us, none]

test "a visit is the one that the model picks, and moves on just the due cells that it holds" (
  clouds: [(Cloud, Eighth); 6],
  obstacles: [Patch; 2],
  limits: [Eighth; 3],
  bearing: Eighth,
) {
  settings = site_with(obstacles, each<[Eighth; 3]?>(none, limits))
  from = Pointing { azimuth: bearing * 4500, elevation: 50 }
  opening = Opening { now: at(0s), from, survey_due: at(each(15s, 30s, 1h)), to: from }
  before = List.filled_by(clouds.size, i => {
    (cloud, when) = clouds[i]
    following = due_times[when].map(due => Following { interval: 1m + i * 1s, due: at(due) })
    Track { ..cloud.track(u64(i)), following }
  })

  // The map is filled backward, so that its order can't stand in for that of the ids.
  var tracks = Map.of(before.reversed(), track => (track.cell.id, track))
  expected = model_visit(before, opening, settings)
  chosen = best_visit(tracks, opening, settings)
  expect chosen?.scan.sweeps == expected?.sweeps

  if chosen is some(visit) and expected is some(plan) {
    visit.reschedule(edit tracks, opening.now, settings)
    for track in before {
      moved_on = track.following.map(was => Following { ..was, due: at(was.interval) })
      expect tracks[track.cell.id].following
        == if plan.held.has(track.cell.id) { moved_on } else { track.following }
    }
  }
}
