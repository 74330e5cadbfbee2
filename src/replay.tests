import random

import ./format { Piece, Start }
import ./geometry { Handles, Offset, Position }

// Replays one curve, and stops the test as soon as it has too many points.
fn expect_fewer_points(
  limit: Size,
  view: View,
  segment: Segment,
  tolerances: Tolerances,
  ink_reach: F64 = 0.0,
) {
  var stroke = Stroke.new(Start { position: segment.start }, tolerances), count = 0
  expect stroke.add_piece(Piece { shape: segment.shape })
  view.replay(stroke, _ => {
    count += 1
    expect count < limit
  }, ink_reach: ink_reach)
}

test "a deep zoom stays cheap where a slow curve starts far from zero" {
  view = View { width: 800.0, height: 600.0, zoom: 1e20, left: 1e8, top: 1e8 }
  start = Position { x: 400_000_000, y: 400_000_000 }
  shape = Shape {
    chord: Offset { x: 1 },
    handles: Handles { start: Offset {}, end: Offset { x: 1 } },
  }

  expect_fewer_points(1000, view, Segment { start, shape }, Tolerances {})
}

test "a curve that crosses all that's near a huge view three times doesn't take many points" {
  view = View { width: 1e15, height: 1e15, zoom: 1e15 / 25.0, left: 25.0, top: 25.0 }
  handle = Offset { x: 900, y: 900 }
  shape = Shape {
    chord: Offset { x: 300, y: 300 },
    handles: Handles { start: handle, end: handle },
  }

  expect_fewer_points(20_000, view, Segment { start: Position {}, shape }, Tolerances {})
}

// Its size is anything from 0 to 2^28 steps, and small ones are as likely as large ones.
fn any_offset(edit rng: random.Rng) -> Offset {
  reach = if rng.chance(0.3) { 0 } else { 1 << rng.below(29) }
  Offset { x: rng.between(-reach, reach), y: rng.between(-reach, reach) }
}

test "no curve takes many points, whatever the tolerance, the view and the ink" (seed: Int) {
  var rng = random.new(seed)
  (size, limit) = each((800.0, 2000), (1e6, 10_000), (1e15, 10_000), (F64.infinity(), 10_000))

  // A curve lingers at an end whose handle is zero, and most if the other is its whole chord.
  (way, chord) = (any_offset(edit rng), any_offset(edit rng))
  start = if rng.chance(0.3) { chord } else { any_offset(edit rng) }
  end = if rng.chance(0.3) { chord } else { any_offset(edit rng) }
  segment = Segment {
    start: Position { x: way.x, y: way.y },
    shape: Shape { chord, handles: Handles { start, end } },
  }

  tolerances = Tolerances {
    position: F64(10).powi(if rng.chance(0.2) { rng.between(-99, 99) } else { 0 }),
  }

  zoom = F64(10).pow(rng.float() * if rng.chance(0.2) { 99.0 } else { 25.0 })
  t = [0.0, 0.5, 1.0, rng.float()][rng.below(4)]
  corner = (way.point() + segment.shape.cubic().at(t)) * step(tolerances.position)
  view = View { width: size, height: size, zoom, left: corner.x, top: corner.y }
  expect_fewer_points(limit, view, segment, tolerances)

  screen = View { ..view, width: 800.0, height: 600.0 }
  expect_fewer_points(limit, screen, segment, tolerances, ink_reach: size)
}
