fn arc(start: Azimuth, width: Width) -> Arc { Arc { start, width } }

fn low_zone(start: Azimuth, width: Width) -> Zone {
  Zone { azimuths: arc(start, width), lowest: 0, highest: 500 }
}

test "a zone in the middle of an arc cuts it in two" {
  expect open_arcs(arc(1000, 3000), 50, [low_zone(2000, 500)]) == [arc(1000, 999), arc(2501, 1499)]
}

test "a zone that wraps past north is forbidden on both sides of it" {
  zones = [low_zone(35_000, 2000)]
  expect open_arcs(arc(34_000, 1500), 50, zones) == [arc(34_000, 999)]
  expect open_arcs(arc(500, 1500), 50, zones) == [arc(1001, 999)]
  expect open_arcs(arc(34_000, 4000), 50, zones) == [arc(34_000, 999), arc(1001, 999)]
  expect open_arcs(arc(35_500, 1000), 50, zones).is_empty()
}

test "an arc that wraps past north meets a zone beyond it" {
  expect open_arcs(arc(35_000, 3000), 50, [low_zone(500, 5000)]) == [arc(35_000, 1499)]
}

test "a full circle that starts in a zone doesn't end in it" {
  expect open_arcs(arc(0, full_turn), 50, [low_zone(0, 0)]) == [arc(1, 35_998)]
}

test "a zone applies from its lowest elevation to its highest" {
  zones = [low_zone(0, full_turn)]
  expect open_arcs(arc(100, 100), each(0, 500), zones).is_empty()
  expect open_arcs(arc(100, 100), each(-1, 501), zones) == [arc(100, 100)]
}

test "an arc is widened, and holds another, across north" {
  expect arc(100, 500).widened(200) == arc(35_900, 900)
  expect arc(100, 35_900).widened(200).width == full_turn
  expect arc(35_900, 900).contains(arc(100, 700)) and not arc(35_900, 900).contains(arc(100, 701))
  expect arc(0, full_turn).contains(arc(35_000, 2000))
}

// Marks each azimuth of an arc, by stepping along it.
fn paint(edit compass: List<Bool>, stroke: Arc, value: Bool) {
  for step in 0..=stroke.width { compass[(stroke.start + step) % full_turn] = value }
}

test "the open arcs are what's left once the zones are painted out" (whole: Arc, holes: [Arc; 3]) {
  var expected = List.filled(full_turn, false), found = List.filled(full_turn, false)
  paint(edit expected, whole, true)
  for hole in holes { paint(edit expected, hole, false) }

  zones = holes.map(hole => low_zone(hole.start, hole.width))
  for piece in open_arcs(whole, 50, zones) { paint(edit found, piece, true) }
  expect found == expected
}
