// Directions in the sky, and the parts of it where the radar may transmit.
//
// Angles are whole hundredths of a degree, so the edge of a forbidden zone is exact.

pub const full_turn = 36_000
pub const straight_up = 9_000

// Clockwise from north.
pub type Azimuth = Int where 0 <= it < full_turn

// Up from the horizon.
pub type Elevation = Int where -9_000 <= it <= 9_000

pub type Width = Int where 0 <= it <= full_turn

// The azimuths from `start` clockwise through `width`, with both ends, in hundredths of a degree.
// It may wrap past north.
pub data Arc { start: Azimuth, width: Width }

// Directions in which the radar must never transmit. Its edges are forbidden too.
pub data Zone { azimuths: Arc, lowest: Elevation, highest: Elevation }

// The second case is the part of the arc that lies past north.
pub spec fn covers(arc: Arc, azimuth: Int) -> Bool {
  arc.start <= azimuth <= arc.start + arc.width or azimuth + full_turn <= arc.start + arc.width
}

// Straight up or down, every azimuth is the same direction.
pub spec fn is_forbidden(zones: [Zone], azimuth: Int, elevation: Int) -> Bool {
  any zone in zones {
    zone.lowest <= elevation <= zone.highest
      and (covers(zone.azimuths, azimuth) or elevation.abs() == 9_000)
  }
}

pub spec fn any_covers(arcs: [Arc], azimuth: Int) -> Bool {
  any arc in arcs { covers(arc, azimuth) }
}

pub spec fn lies_within(inner: Arc, outer: Arc) -> Bool {
  every azimuth in 0..full_turn {
    if covers(inner, azimuth) { covers(outer, azimuth) }
  }
}

pub spec fn share_an_azimuth(one: Arc, other: Arc) -> Bool {
  any azimuth in 0..full_turn { covers(one, azimuth) and covers(other, azimuth) }
}

pub spec fn is_partly_open(arc: Arc, elevation: Int, zones: [Zone]) -> Bool {
  any azimuth in 0..full_turn {
    covers(arc, azimuth) and not is_forbidden(zones, azimuth, elevation)
  }
}

// Returns the azimuth that's `angle` clockwise from `from`.
pub fn turned(from: Azimuth, angle: i32) -> Azimuth { (from + angle).floor_mod(full_turn) }

// Returns how far `to` is clockwise from `from`.
pub fn clockwise_angle(from: Azimuth, to: Azimuth) -> Azimuth {
  if to >= from { to - from } else { to - from + full_turn }
}

pub fn Arc.end(self) -> Azimuth { turned(@start, i32(@width)) }

pub fn Arc.contains(self, inner: Arc) -> Bool {
  claim if result { lies_within(inner, self) }

  // An arc that's one step short of a circle has every azimuth, but no arc that crosses its gap.
  claim if lies_within(inner, self) and @width != full_turn - 1 { result } by {
    prove if not result and covers(self, inner.start) {
      covers(inner, (@start + @width + 1) % full_turn)
    }
  }

  @width == full_turn or clockwise_angle(@start, inner.start) + inner.width <= @width
}

// Returns whether the arcs share an azimuth, even if it's only an end of each.
pub fn Arc.overlaps(self, other: Arc) -> Bool {
  claim result == share_an_azimuth(self, other) by {
    prove covers(self, @start) and covers(other, other.start)
  }

  clockwise_angle(@start, other.start) <= @width
    or clockwise_angle(other.start, @start) <= other.width
}

// Returns the arc's azimuth that's nearest to this one.
pub fn Arc.nearest_to(self, azimuth: Azimuth) -> Azimuth {
  past_end = clockwise_angle(@start, azimuth) - @width
  if past_end <= 0 { return azimuth }
  if past_end < clockwise_angle(azimuth, @start) { @end() } else { @start }
}

// Adds `margin` at each end, up to a full circle.
pub fn Arc.widened(self, margin: Width) -> Arc {
  claim result.contains(self)

  Arc { start: turned(@start, i32(-margin)), width: min(@width + 2 * margin, full_turn) }
}

// Returns what's left of the arcs outside `hole`, in the same order.
fn all_without(arcs: [Arc], hole: Arc) -> List<Arc> {
  claim every azimuth in 0..full_turn {
    any_covers(result, azimuth) == (any_covers(arcs, azimuth) and not covers(hole, azimuth))
  }

  // A hole misses most of them, so making a list for each would take most of the time.
  var pieces = List<Arc>()
  pieces.reserve(arcs.size)
  for arc in arcs {
    if arc.overlaps(hole) { pieces.append(arc.without(hole)) } else { pieces.push(arc) }
  }

  pieces
}

// Returns what's left of the arc outside `hole`, in clockwise order.
fn Arc.without(self, hole: Arc) -> List<Arc> {
  claim every azimuth in 0..full_turn {
    any_covers(result, azimuth) == (covers(self, azimuth) and not covers(hole, azimuth))
  }

  // Measured from this arc's start, the hole begins at `offset`, and again a turn earlier and a
  // turn later. The arc can only show through the two gaps between those.
  offset = clockwise_angle(@start, hole.start)
  var pieces = List<Arc>()
  if @between(offset + hole.width - full_turn, offset) is some(piece) { pieces.push(piece) }
  if @between(offset + hole.width, offset + full_turn) is some(piece) { pieces.push(piece) }
  pieces
}

// Returns the part of the arc that's strictly between two angles from its start.
fn Arc.between(self, after: Int, before: Int) -> Arc? {
  require -full_turn <= after <= 2 * full_turn, 0 <= before <= 2 * full_turn

  first = max(after + 1, 0)
  last = min(before - 1, @width)
  if first > last { return none }
  Arc { start: turned(@start, i32(first)), width: last - first }
}

// Returns the azimuths that the zone forbids at this elevation, or none if it doesn't reach there.
pub fn Zone.azimuths_at(self, elevation: Elevation) -> Arc? {
  if not @lowest <= elevation <= @highest { return none }

  // Straight up or down, every azimuth is the same direction, so the zone forbids them all.
  if elevation.abs() == straight_up { Arc { ..@azimuths, width: full_turn } } else { @azimuths }
}

// Returns the parts of `arc` that no zone forbids at this elevation, in clockwise order.
pub fn open_arcs(arc: Arc, elevation: Elevation, zones: [Zone]) -> List<Arc> {
  claim every azimuth in 0..full_turn {
    any_covers(result, azimuth)
      == (covers(arc, azimuth) and not is_forbidden(zones, azimuth, elevation))
  }

  claim result.is_empty() == not is_partly_open(arc, elevation, zones) by {
    prove if not result.is_empty() { any_covers(result, result[0].start) }
  }

  var pieces: List<Arc> = [arc]
  for zone in zones {
    if zone.azimuths_at(elevation) is some(hole) and hole.overlaps(arc) {
      pieces = all_without(pieces, hole)
    }
  }

  pieces
}
