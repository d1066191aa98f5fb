// The radars that the tests share: a small one, and the demo's.

import ./src/antenna { Antenna, Axis }
import ./src/scans { Pattern }
import ./src/sectors { SectorRules }
import ./src/settings { Settings }
import ./src/sky { Arc, Zone }

pub const north_zone = Zone {
  azimuths: Arc { start: 35_000, width: 2000 },
  lowest: -9000,
  highest: 200,
}

pub const site = Settings {
  antenna: Antenna {
    azimuth: Axis { top_speed: 2000, acceleration: 1000 },
    elevation: Axis { top_speed: 1000, acceleration: 1000 },
    settling: 500ms,
  },
  forbidden: [north_zone],
  survey: Pattern { tilts: [50, 300], speed: 2000 },
  survey_period: 5m,
  sectors: SectorRules {
    pattern: Pattern { tilts: [50, 300, 550], speed: 1000 },
    margin: 100,
    neighbor_gap: 1000,
    widest: 9000,
  },
}

// The same as hosts/cpp/site.hpp.
pub const demo_site = Settings {
  antenna: Antenna {
    azimuth: Axis { top_speed: 3000, acceleration: 2000 },
    elevation: Axis { top_speed: 1500, acceleration: 1500 },
    settling: 500ms,
  },
  forbidden: [
    Zone { azimuths: Arc { start: 35_000, width: 2500 }, lowest: -9000, highest: 400 },
    Zone { azimuths: Arc { start: 20_000, width: 400 }, lowest: -9000, highest: 1000 },
  ],
  survey: Pattern { tilts: [50, 200, 450, 900, 1600], speed: 2000 },
  survey_period: 6m,
  sectors: SectorRules {
    pattern: Pattern { tilts: [50, 150, 250, 400, 600, 800, 1100, 1400, 1800], speed: 1600 },
    margin: 200,
    neighbor_gap: 1000,
    widest: 9000,
  },
}

pub fn at(time: Duration) -> Moment { Moment.epoch() + time }
