// Lays out the sweeps of a scan, which passes over the same azimuths at several elevations.

import ./antenna { Speed, Sweep, Turn, beam_azimuth, separation }
import ./sky {
  Arc, Azimuth, Elevation, Zone, covers, full_turn, is_forbidden, lies_within, open_arcs,
}

pub data Pattern {
  // The elevations to sweep at, from the lowest up.
  tilts: List<Elevation>,
  speed: Speed,
}

pub spec fn is_allowed(sweep: Sweep, zones: [Zone]) -> Bool {
  every azimuth in 0..full_turn {
    if covers(sweep.azimuths, azimuth) { not is_forbidden(zones, azimuth, sweep.elevation) }
  }
}

// Returns whether any of the sweep is in a zone, even if it's only an edge.
pub fn touches_a_zone(sweep: Sweep, zones: [Zone]) -> Bool {
  claim result == not is_allowed(sweep, zones)

  zones.any(zone => zone.azimuths_at(sweep.elevation) is some(arc) and arc.overlaps(sweep.azimuths))
}

// Follows the beam along a sweep, as the control program would drive it. This doesn't use `covers`,
// so that it can't share a mistake with it. The beam has to pass above a zone, below it or beside
// it, and one that's vertical is beside nothing.
pub spec fn never_points_into(zones: [Zone], sweep: Sweep) -> Bool {
  every step in 0..=sweep.azimuths.width {
    every zone in zones {
      past_start = (beam_azimuth(sweep, step) - zone.azimuths.start).floor_mod(full_turn)
      is_beside = -9_000 < sweep.elevation < 9_000 and past_start > zone.azimuths.width
      is_beside or not zone.lowest <= sweep.elevation <= zone.highest
    }
  }
}

pub proof fn allowed_sweep_is_safe(sweep: Sweep, zones: [Zone]) {
  require is_allowed(sweep, zones)
  claim never_points_into(zones, sweep)

  prove every step in 0..=sweep.azimuths.width { covers(sweep.azimuths, beam_azimuth(sweep, step)) }
}

pub spec fn passes_over(sweeps: [Sweep], azimuth: Int, elevation: Int) -> Bool {
  any sweep in sweeps {
    sweep.elevation == elevation and covers(sweep.azimuths, azimuth)
  }
}

pub spec fn sweeps_across(sweeps: [Sweep], arc: Arc, tilt: Int, zones: [Zone]) -> Bool {
  every azimuth in 0..full_turn {
    if covers(arc, azimuth) and not is_forbidden(zones, azimuth, tilt) {
      passes_over(sweeps, azimuth, tilt)
    }
  }
}

// Whether all of the arc could have been swept at this tilt, and none of it is.
pub spec fn is_missed_by(sweeps: [Sweep], arc: Arc, tilt: Int, zones: [Zone]) -> Bool {
  every azimuth in 0..full_turn {
    if covers(arc, azimuth) {
      not is_forbidden(zones, azimuth, tilt) and not passes_over(sweeps, azimuth, tilt)
    }
  }
}

// Returns sweeps over all of `arc` that's allowed at each tilt, for an antenna that's at `from`.
pub fn plan(
  arc: Arc,
  tilts: [Elevation],
  speed: Speed,
  zones: [Zone],
  from: Azimuth,
) -> List<Sweep> {
  claim every sweep in result { is_allowed(sweep, zones) }
  claim every sweep in result { sweep.speed == speed and tilts.has(sweep.elevation) }
  claim every sweep in result { lies_within(sweep.azimuths, arc) }
  claim if zones.is_empty() { result.size == tilts.size }
  claim every tilt in tilts { sweeps_across(result, arc, tilt, zones) }

  var sweeps = List<Sweep>()
  for tilt in tilts {
    azimuth = if sweeps.last() is some(last) { last.end().azimuth } else { from }
    sweeps.append(cross(open_arcs(arc, tilt, zones), tilt, speed, azimuth))
  }

  sweeps
}

// Returns which way to sweep a row that runs clockwise from `left` to `right`. It begins at the end
// that's nearer to `from`, so that a scan zigzags instead of flying back after each tilt.
pub fn turn_across(left: Azimuth, right: Azimuth, from: Azimuth) -> Turn {
  if separation(from, left) <= separation(from, right) { :clockwise } else { :anticlockwise }
}

// Returns a sweep for each arc of a row.
fn cross(arcs: [Arc], elevation: Elevation, speed: Speed, from: Azimuth) -> List<Sweep> {
  first = arcs.first() else return []
  last = arcs[arcs.size - 1]
  if turn_across(first.start, last.end(), from) is :clockwise {
    arcs.map(azimuths => Sweep { azimuths, elevation, turn: :clockwise, speed })
  } else {
    arcs.reversed().map(azimuths => Sweep { azimuths, elevation, turn: :anticlockwise, speed })
  }
}

// Returns the sweeps of a survey, which takes in the whole sky apart from the zones.
pub fn plan_survey(pattern: Pattern, zones: [Zone]) -> List<Sweep> {
  claim every sweep in result { is_allowed(sweep, zones) }
  claim every sweep in result {
    sweep.speed == pattern.speed and pattern.tilts.has(sweep.elevation)
  }

  claim is_whole_sky(result, pattern.tilts, zones)

  // The antenna has to stop at a zone anyway, so starting a circle there saves a second stop. The
  // zone that cuts the most tilts saves the most.
  tallest = zones.max_by(zone => {
    (pattern.tilts.count(tilt => zone.lowest <= tilt <= zone.highest), -zone.azimuths.start)
  })

  start = if tallest is some(zone) { zone.azimuths.start } else { 0 }
  plan(Arc { start, width: full_turn }, pattern.tilts, pattern.speed, zones, start)
}

pub spec fn is_whole_sky(sweeps: [Sweep], tilts: [Elevation], zones: [Zone]) -> Bool {
  every tilt in tilts {
    every azimuth in 0..full_turn {
      is_forbidden(zones, azimuth, tilt) or passes_over(sweeps, azimuth, tilt)
    }
  }
}
