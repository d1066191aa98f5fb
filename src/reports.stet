// What the control program measures, and why a report may be refused.
//
// The numbers here have no ranges, since a number outside its type's range would stop the C++
// program. One bad reading should only have its own call refused.

import ./antenna { Pointing }
import ./sky { Azimuth, Elevation, full_turn }

pub type Refusal =
  // An azimuth or a width isn't from 0° to 360°, or an elevation isn't from -90° to 90°.
  | bad_angle
  // The time is earlier than one that was given before.
  | time_went_back
  // The finished sweep isn't the next one of the scan that's under way.
  | not_ordered

// Where the antenna points, in hundredths of a degree.
pub data Position { azimuth: Int, elevation: Int }

pub fn Position.checked(self) -> Pointing? {
  Pointing { azimuth: try checked_azimuth(@azimuth), elevation: try Elevation.of(@elevation) }
}

// A reading just short of north may have been rounded up to 360°.
fn checked_azimuth(angle: Int) -> Azimuth? {
  if angle == full_turn { 0 } else { Azimuth.of(angle) }
}
