import ./format { Piece, Start }
import ./geometry { Handles, Offset, Position }

// Replays one curve, and stops the test as soon as it has too many points.
fn expect_fewer_points(limit: Size, view: View, segment: Segment, tolerances: Tolerances) {
  var stroke = Stroke.new(Start { position: segment.start }, tolerances), count = 0
  expect stroke.add_piece(Piece { shape: segment.shape })
  view.replay(stroke, _ => {
    count += 1
    expect count < limit
  })
}

test "a deep zoom stays cheap where a slow curve starts far from zero" {
  view = View { width: 800.0, height: 600.0, zoom: 1e20, left: 1e8, top: 1e8 }
  start = Position { x: 400_000_000, y: 400_000_000 }
  shape = Shape {
    chord: Offset { x: 1 },
    handles: Handles { start: Offset {}, end: Offset { x: 1 } },
  }

  expect_fewer_points(1000, view, Segment { start, shape }, Tolerances {})
}
