import ./geometry { Offset }
import ./units { max_coordinate, max_level }

test "a piece that doesn't fit its stroke is refused, and changes nothing" {
  var stroke = Stroke.new(Start {}, Tolerances {})
  ramp = Ramp { run: 10, rise: 1 }
  good = Piece { shape: Shape { chord: Offset { x: 10 } }, pressure: [ramp], time: [ramp] }
  bad = each(
    Piece { ..good, shape: Shape { chord: Offset { x: max_coordinate + 1 } } },
    Piece { ..good, time: [Ramp { run: 11, rise: 1 }] },
    Piece { ..good, pressure: [ramp, Ramp { run: 0, rise: max_level }] },
  )

  expect not stroke.add_piece(bad)
  expect stroke == Stroke.new(Start {}, Tolerances {})
  expect stroke.add_piece(good)
}
