const north_zone = Zone { azimuths: Arc { start: 35_000, width: 2000 }, lowest: 0, highest: 100 }

// Gives each sweep's elevation, and the azimuths where it starts and ends.
fn paths(sweeps: [Sweep]) -> List<(Int, Int, Int)> {
  sweeps.map(sweep => (Int(sweep.elevation), Int(sweep.start().azimuth), Int(sweep.end().azimuth)))
}

test "a scan zigzags upward, from the end that's nearer" {
  arc = Arc { start: 9000, width: 3000 }
  expect paths(plan(arc, [50, 150, 250], 1000, [], 0))
    == [(50, 9000, 12_000), (150, 12_000, 9000), (250, 9000, 12_000)]
  expect paths(plan(arc, [50, 150], 1000, [], 18_000)) == [(50, 12_000, 9000), (150, 9000, 12_000)]
}

test "a scan across north steps over a zone, until it's above it" {
  arc = Arc { start: 34_000, width: 4000 }
  expect paths(plan(arc, [50, 100, 150], 1000, [north_zone], 30_000)) == [
    (50, 34_000, 34_999),
    (50, 1001, 2000),
    (100, 2000, 1001),
    (100, 34_999, 34_000),
    (150, 34_000, 2000),
  ]
}

test "a survey with no zones is a clockwise circle at each tilt" {
  circle = Sweep {
    azimuths: Arc { start: 0, width: full_turn },
    elevation: 50,
    turn: :clockwise,
    speed: 1800,
  }

  expect plan_survey(Pattern { tilts: [50, 150], speed: 1800 }, [])
    == [circle, Sweep { ..circle, elevation: 150 }]
}

test "one zone doesn't break a survey's circle in two" {
  expect paths(plan_survey(Pattern { tilts: [50, 150], speed: 1800 }, [north_zone]))
    == [(50, 34_999, 1001), (150, 35_000, 35_000)]
}

test "a zone above the survey's tilts doesn't break its circles, even if it's listed first" {
  overhead = Zone { azimuths: Arc { start: 9000, width: 400 }, lowest: 3000, highest: 4000 }
  expect paths(plan_survey(Pattern { tilts: [50, 100], speed: 1800 }, [overhead, north_zone]))
    == [(50, 34_999, 1001), (100, 1001, 34_999)]
}

// Something on the ground, which hides this many of a survey's tilts.
data Obstacle { azimuths: Arc, height: Int where 0 <= it <= 3 }

test "among obstacles in any order, a survey only stops at one, or after a whole circle" (
  obstacles: [Obstacle; 3],
) {
  zones =
    obstacles.map(one => Zone { azimuths: one.azimuths, lowest: 0, highest: one.height * 100 })
  pattern = Pattern { tilts: [50, 150, 250], speed: 1800 }
  sweeps = plan_survey(pattern, zones)
  for sweep in sweeps.filter(sweep => sweep.azimuths.width < full_turn) {
    wider = sweep.azimuths.widened(1)
    for beyond in [wider.start, wider.end()] {
      expect open_arcs(Arc { start: beyond, width: 0 }, sweep.elevation, zones).is_empty()
    }
  }

  expect plan_survey(pattern, zones.reversed()) == sweeps
}
