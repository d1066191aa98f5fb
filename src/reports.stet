// What the control program measures or requests, and why a call may be refused.
//
// The numbers here have no ranges, since a number outside its type's range would stop the C++
// program. One bad reading should only have its own call refused.

import ./antenna { Pointing, Speed, Sweep }
import ./cells { Cell, CellId }
import ./following { Interval }
import ./sky { Arc, Azimuth, Elevation, Width, full_turn }

pub type Refusal =
  // An azimuth or a width isn't from 0° to 360°, or an elevation isn't from -90° to 90°.
  | bad_angle
  // The time is earlier than one that was given before.
  | time_went_back
  // The reported sweep isn't the next one of the scan that's under way.
  | not_ordered
  // No cell has this id.
  | unknown_cell
  // Two cells would have the same id, or a cell would merge with itself.
  | id_in_use
  // The time is more than 18,000 years from the clock's zero, as nanoseconds since 1970 would be.
  | bad_time
  // The interval to follow a cell at isn't from 1 s to 1 hour.
  | bad_interval
  // Some of the requested sweep is in a forbidden zone.
  | forbidden_direction
  // The requested sweep would take too long to fit between two surveys that are on time.
  | sweep_too_long

// Tests a reading of the clock. One that this refuses would stop any call that takes a Moment.
export fn checked_time(micros: Int) -> Moment fails Refusal {
  claim succeeds == (-(1 << 59) <= micros <= 1 << 59)
  claim if succeeds { result.micros() == micros }

  Moment.checked_from_micros(micros) else fail :bad_time
}

pub fn checked_interval(micros: Int) -> Interval? {
  claim (result is not none) == (1_000_000 <= micros <= 3_600_000_000)
  claim if result is some(interval) { interval.micros() == micros }

  Interval.of(try Duration.checked_from_micros(micros))
}

// Where the antenna points, in hundredths of a degree.
pub data Position { azimuth: Int, elevation: Int }

pub fn Position.checked(self) -> Pointing? {
  claim (result is not none) == (0 <= @azimuth <= 36_000 and -9_000 <= @elevation <= 9_000)
  claim if result is some(pointing) {
    pointing.azimuth == @azimuth % 36_000 and pointing.elevation == @elevation
  }

  Pointing { azimuth: try checked_azimuth(@azimuth), elevation: try Elevation.of(@elevation) }
}

// Where the antenna points, given that its position isn't refused.
pub spec fn pointing_of(position: Position) -> Pointing {
  require position.checked() is not none

  Pointing { azimuth: position.azimuth % 36_000, elevation: position.elevation }
}

// A storm cell as the radar sees it. Its angles are in hundredths of a degree.
pub data Detection {
  id: CellId,
  // The cell reaches clockwise from this azimuth, through `width`.
  start: Int,
  width: Int,
  // The elevation of its echo top.
  top: Int,
  // In percent per minute. It's negative for a cell that's decaying.
  growth: Int,
}

pub spec fn is_as_reported(cell: Cell, detection: Detection) -> Bool {
  cell.id == detection.id
    and cell.azimuths.start == detection.start % 36_000
    and cell.azimuths.width == detection.width
    and cell.top == detection.top
    and cell.growth == detection.growth
}

pub fn Detection.checked(self) -> Cell? {
  claim (result is not none)
    == (0 <= @start <= 36_000 and 0 <= @width <= 36_000 and -9_000 <= @top <= 9_000)
  claim if result is some(cell) { is_as_reported(cell, self) }

  azimuths = Arc { start: try checked_azimuth(@start), width: try Width.of(@width) }
  Cell { id: @id, azimuths, top: try Elevation.of(@top), growth: @growth }
}

// Asks for an extra sweep. Its angles are in hundredths of a degree.
pub data Request {
  // The sweep runs clockwise from this azimuth, through `width`.
  start: Int,
  width: Int,
  // It needn't be one of the tilts.
  elevation: Int,
}

pub spec fn is_as_requested(sweep: Sweep, request: Request) -> Bool {
  sweep.start().azimuth == request.start % 36_000
    and sweep.azimuths.width == request.width
    and sweep.elevation == request.elevation
    and sweep.turn is :clockwise
}

pub fn Request.checked(self, speed: Speed) -> Sweep? {
  claim (result is not none)
    == (0 <= @start <= 36_000 and 0 <= @width <= 36_000 and -9_000 <= @elevation <= 9_000)
  claim if result is some(sweep) { is_as_requested(sweep, self) and sweep.speed == speed }

  azimuths = Arc { start: try checked_azimuth(@start), width: try Width.of(@width) }
  Sweep { azimuths, elevation: try Elevation.of(@elevation), turn: :clockwise, speed }
}

// A reading just short of north may have been rounded up to 360°.
fn checked_azimuth(angle: Int) -> Azimuth? {
  if angle == full_turn { 0 } else { Azimuth.of(angle) }
}
