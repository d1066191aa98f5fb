import ../site { at, site }
import ./antenna { Antenna, Pointing, Sweep }
import ./cells { Cell }
import ./clouds { Cloud, Eighth, Patch, sector_around, site_with, subsets }
import ./planning { plan_sector }
import ./sectors { SectorRules }
import ./sky { Arc, Azimuth, Elevation }

const south = Pointing { azimuth: 18_000, elevation: 50 }

const roomy = Opening { now: at(0s), from: south, survey_due: at(1h), to: south }

// A cell that's 10° wide.
fn storm(start: Azimuth, waited: Duration, growth: Int = 0, top: Elevation = 300) -> Track {
  cell = Cell { id: u64(start), azimuths: Arc { start, width: 1000 }, top, growth }
  Track { cell, last_scan: at(-waited) }
}

// Returns where the chosen sector's cells begin and end.
fn choose(storms: [Track], opening: Opening = roomy) -> (Int, Int)? {
  scan = try best_scan(Map.of(storms, track => (track.cell.id, track)), opening, site, none)
  cells = scan.sector.azimuths
  (cells.start + site.sectors.margin, cells.end() - site.sectors.margin)
}

test "of two cells that are as far away, the one that has waited longer is chosen" {
  expect choose([storm(9000, 60s), storm(26_000, 61s)]) == (26_000, 27_000)
  expect choose([storm(9000, 61s), storm(26_000, 60s)]) == (9000, 10_000)
}

test "a growing cell comes first, even just after a survey, but not forever" {
  expect choose([storm(9000, 0s), storm(26_000, 0s, 1)]) == (26_000, 27_000)
  expect choose([storm(9000, 89s), storm(26_000, 40s, 10)]) == (26_000, 27_000)
  expect choose([storm(9000, 91s), storm(26_000, 40s, 10)]) == (9000, 10_000)
}

test "a decaying cell ranks with a steady one" {
  expect choose([storm(9000, 60s), storm(26_000, 61s, -10)]) == (26_000, 27_000)
  expect choose([storm(9000, 61s), storm(26_000, 60s, -90)]) == (9000, 10_000)
}

test "a near cell is chosen over a far one, until the far one has waited much longer" {
  expect choose([storm(2000, 70s), storm(18_000, 60s)]) == (18_000, 19_000)
  expect choose([storm(2000, 120s), storm(18_000, 60s)]) == (2000, 3000)
}

test "neighbors share a scan, unless one was only just scanned" {
  expect choose([storm(9000, 60s), storm(10_500, 60s)]) == (9000, 11_500)
  expect choose([storm(9000, 60s), storm(10_500, 0s)]) == (9000, 10_000)
  expect choose([storm(35_000, 60s), storm(500, 60s)]) == (35_000, 1500)
}

test "neighbors share a scan, even if a wider or taller cell begins between them" {
  (width, top) = each((12_000, 50), (8000, 50), (100, 550))
  var between = storm(9500, 0s, 0, top)
  between.cell.azimuths.width = width
  expect choose([storm(9000, 60s, 0, 50), between, storm(10_200, 60s, 0, 50)]) == (9000, 11_200)
}

test "a squall line is scanned for the sake of the cores in it, though it's too wide to combine" {
  var line = storm(6000, 60s)
  line.cell.azimuths.width = 10_000
  cores = [6100, 8300, 10_500, 12_700, 14_900].map(start => storm(start, 60s, 20))
  expect choose(cores + [line]) == (6000, 16_000)
}

test "a cell that's hidden by a zone is never chosen" {
  hidden = storm(35_000, 1h, 99, 200)
  expect choose([hidden]) is none
  expect choose([hidden, storm(9000, 0s)]) == (9000, 10_000)
}

test "a scan has to fit, with the travel to it and on to the survey" {
  // 2.5 s to get there, 2.2 s to sweep, and 3.1 s from its far end to the survey.
  lone = [storm(19_100, 60s, 0, 50)]
  opening = Opening { ..roomy, to: Pointing { azimuth: 21_890, elevation: 50 } }
  expect choose(lone, Opening { ..opening, survey_due: at(7.8s) }) is none
  expect choose(lone, Opening { ..opening, survey_due: at(7.8s + 1us) }) == (19_100, 20_100)
}

test "when the best sector doesn't fit, a lesser one that does is chosen" {
  storms = [storm(2000, 1h), storm(18_000, 0s)]
  expect choose(storms, Opening { ..roomy, survey_due: at(15s) }) == (18_000, 19_000)
}

test "a scan that's estimated to take no time doesn't keep the radar from other cells" {
  settings = Settings {
    ..site,
    antenna: Antenna { ..site.antenna, settling: 0s },
    sectors: SectorRules { ..site.sectors, margin: 0 },
  }

  // The antenna already points at all of this cell.
  var speck = storm(18_000, 0s, 0, 50)
  speck.cell.azimuths.width = 0
  tracks = Map.of([speck, storm(9000, 4m)], track => (track.cell.id, track))
  expect best_scan(tracks, roomy, settings, none)?.sector.azimuths.start == 9000
}

// Tries every subset of the cells, and returns each scan that fits, with the README's score for it.
fn all_scans(
  tracks: [Track],
  opening: Opening,
  settings: Settings,
  deadline: Moment?,
) -> List<(List<Sweep>, F64)> {
  var scans = List<(List<Sweep>, F64)>()
  for group in subsets(tracks) {
    cells = group.map(track => track.cell)
    relieved = group.sum(track => {
      waited = (opening.now - track.last_scan).float_seconds()
      ((1.0 + F64(max(track.cell.growth, 0)) / 10.0) * (waited + 10.0)).powi(2)
    })

    for leader in cells {
      sector = sector_around(cells, leader, settings.sectors) else continue
      sweeps = plan_sector(sector, settings, opening.from.azimuth)
      time = opening.fit(sweeps, settings.antenna) else continue
      if deadline is some(limit) and opening.now + time > limit { continue }
      scans.push((sweeps, relieved / max(time.float_seconds(), 0.1)))
    }
  }

  scans
}

test "the chosen scan is the best that any group of neighbors could have" (
  clouds: [Cloud; 6],
  obstacles: [Patch; 2],
  limits: [Eighth; 3],
  bearing: Eighth,
  next_visit: Eighth,
) {
  settings = site_with(obstacles, each<[Eighth; 3]?>(none, limits))
  from = Pointing { azimuth: bearing * 4500, elevation: 50 }
  opening = Opening { now: at(0s), from, survey_due: at(each(15s, 30s, 1h)), to: from }
  tracks = List.filled_by(clouds.size, i => clouds[i].track(u64(i)))
  tilts = settings.sectors.pattern.tilts
  visible = tracks.filter(track => track.cell.is_in_view(tilts, settings.forbidden))
  deadline = each<Moment?>(none, at(5s + next_visit * 4s))
  scans = all_scans(visible, opening, settings, deadline)

  chosen = best_scan(Map.of(tracks, track => (track.cell.id, track)), opening, settings, deadline)
  expect (chosen is none) == scans.is_empty()
  if scans.max_by(((_, score)) => score) is some((_, best)) {
    expect scans.any(((sweeps, score)) => sweeps == chosen?.sweeps and score > best * (1.0 - 1e-9))
  }
}
