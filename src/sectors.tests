const tilts: List<Elevation> = [50, 200, 500]

const rules = SectorRules {
  pattern: Pattern { tilts, speed: 1000 },
  margin: 100,
  neighbor_gap: 500,
  widest: 6000,
}

fn cell(start: Int, width: Width, top: Elevation) -> Cell {
  Cell { id: 0, azimuths: Arc { start, width }, top, growth: 0 }
}

// Gives each sector's start, width and top.
fn shapes(cells: [Cell], first: Size) -> List<(Int, Int, Int)> {
  sectors_from(cells, cells.map(_ => 1.0), first, rules)
    .map(candidate => candidate.sector)
    .map(sector => (Int(sector.azimuths.start), Int(sector.azimuths.width), Int(sector.top)))
}

test "a sector grows over its neighbors, and stops at a gap" {
  cells = [cell(1000, 1000, 300), cell(2500, 500, 100), cell(3501, 500, 900)]
  expect shapes(cells, 0) == [(900, 1200, 300), (900, 2200, 300)]
  expect shapes(cells, 1) == [(2400, 700, 100)]
}

test "cells on either side of north are neighbors" {
  cells = [cell(200, 800, 400), cell(35_000, 900, 100)]
  expect shapes(cells, 1) == [(34_900, 1100, 100), (34_900, 2200, 400)]
}

test "a cell in front of a wider one doesn't narrow the sector" {
  cells = [cell(1000, 3000, 100), cell(1500, 100, 400), cell(4400, 100, 100)]
  expect shapes(cells, 0)
    == [(900, 3200, 100), (900, 3700, 100), (900, 3200, 400), (900, 3700, 400)]
}

test "a wide cell bridges the gap to a narrow one that ends before it" {
  cells = [cell(1000, 500, 100), cell(1800, 3000, 100), cell(3000, 500, 100)]
  expect shapes(cells, 0) == [(900, 700, 100), (900, 4000, 100)]
  expect sectors_from(cells, [1.0, 2.0, 4.0], 0, rules).map(one => one.weight) == [1.0, 7.0]
}

test "a sector stops at its width limit, but a wider cell still gets one" {
  cells = [cell(1000, 3000, 100), cell(4000, 3000, 100), cell(7000, 9000, 100)]
  expect shapes(cells, 0) == [(900, 3200, 100), (900, 6200, 100)]
  expect shapes(cells, 2) == [(6900, 9200, 100)]
}

test "a sector takes in each cell that it was made from" (
  first: Cell,
  others: List<Cell>,
  any_rules: SectorRules,
) {
  cells = [first] + others

  // Only one cell has any weight, so a sector that has some was made from that cell.
  for counted in 0..cells.size {
    weights = List.filled_by(cells.size, index => if index == counted { 1.0 } else { 0.0 })
    for from in 0..cells.size {
      for candidate in sectors_from(cells, weights, from, any_rules) {
        expect candidate.weight == 0.0 or candidate.sector.holds(cells[counted], tilts)
      }
    }
  }
}

test "a scan goes just high enough to top its cells" {
  expect tilts_up_to(tilts, 0) == [50]
  expect tilts_up_to(tilts, 200) == [50, 200]
  expect tilts_up_to(tilts, each(201, 9000)) == tilts

  sector = Sector { azimuths: Arc { start: 0, width: 1000 }, top: 100 }
  expect sector.holds(cell(0, 1000, 200), tilts) and not sector.holds(cell(0, 1000, 201), tilts)
}

test "a cell is in view if it sticks out beside a zone, or above it" {
  zones = [Zone { azimuths: Arc { start: 35_000, width: 2000 }, lowest: 0, highest: 300 }]
  expect not cell(35_500, 1500, 499).is_in_view(tilts, zones)
  expect cell(35_500, 1501, 499).is_in_view(tilts, zones)
  expect cell(35_500, 1500, 500).is_in_view(tilts, zones)
  expect cell(9000, 100, 10).is_in_view(tilts, zones)
}
