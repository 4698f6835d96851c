// That counting never sees a shortage that isn't there is proved. This tests that it misses none.
import random

// Tries every seating.
fn has_seating(panel: [Reach], taken: [Size]) -> Bool {
  reach = panel.first() else return true
  reach.places.any(place => not taken.has(place) and has_seating(panel[1..], taken + [place]))
}

test "a panel is short of places exactly when it has no seating" {
  var rng = random.new(1), short = 0
  for _ in 0..5_000 {
    size = Size(rng.between(1, 8))
    places = List.filled_by(Size(size + rng.below(2)), place => Size(place))
    panel = List.filled_by(size, group => Reach {
      group: Size(group),
      places: rng.sample(places, Size(rng.between(1, min(3, size)))),
      people: BitSet.new(),
    })

    expect is_short_of_places(panel) == not has_seating(panel, [])
    short += Int(is_short_of_places(panel))
  }

  expect 1_000 < short < 4_000
}
