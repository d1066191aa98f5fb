// Generated skies, and the rule for combining cells, which the models of scans and visits share.

import ../site { at, site }
import ./cells { Cell, Track }
import ./sectors { Sector, SectorRules, tilts_up_to }
import ./settings { Settings }
import ./sky { Arc, Zone, full_turn }

// Angles are on a grid of 5° that crosses north, so that cells often overlap, and edges meet.
pub type Eighth = Int where 0 <= it < 8

pub data Patch { place: Int where 0 <= it < 24, width: Eighth, top: Eighth }
pub data Cloud { patch: Patch, growth: Eighth, waited: Eighth }

const widths = [0, 500, 1000, 1500, 3000, 9000, 20_000, full_turn]

fn Patch.azimuths(self) -> Arc {
  Arc { start: (34_000 + @place * 500) % full_turn, width: widths[@width] }
}

pub fn Cloud.track(self, id: u64) -> Track {
  cell = Cell { id, azimuths: @patch.azimuths(), top: @patch.top * 100, growth: @growth * 5 - 5 }
  Track { cell, last_scan: at(@waited * -20s) }
}

// Returns the tests' site with other zones, and with other rules for sectors if `limits` is given.
pub fn site_with(obstacles: [Patch], limits: [Eighth; 3]?) -> Settings {
  var settings = site
  settings.forbidden =
    obstacles.map(patch => Zone { azimuths: patch.azimuths(), lowest: 0, highest: patch.top * 50 })
  if limits is some([margin, gap, widest]) {
    settings.sectors.margin = margin * 100
    settings.sectors.neighbor_gap = widths[gap]
    settings.sectors.widest = widths[widest]
  }

  settings
}

pub fn subsets(tracks: [Track]) -> List<List<Track>> {
  var groups: List<List<Track>> = [[]]
  for track in tracks { groups += groups.map(group => group + [track]) }
  groups
}

// Returns the sector that begins with `leader` and holds the whole group, if the rules allow one.
pub fn sector_around(group: [Cell], leader: Cell, rules: SectorRules) -> Sector? {
  spans = group.map(cell => {
    from = (cell.azimuths.start - leader.azimuths.start).floor_mod(full_turn)
    (from, min(from + cell.azimuths.width, full_turn))
  })

  var width = 0
  for (from, to) in spans.sorted() {
    if from - width > rules.neighbor_gap { return none }
    width = max(width, to)
  }

  top = try group.map(cell => cell.top).max()
  is_just_leader = width == leader.azimuths.width
    and tilts_up_to(rules.pattern.tilts, top) == tilts_up_to(rules.pattern.tilts, leader.top)
  if width > rules.widest and not is_just_leader { return none }

  start = (leader.azimuths.start - rules.margin).floor_mod(full_turn)
  Sector { azimuths: Arc { start, width: min(width + 2 * rules.margin, full_turn) }, top }
}
