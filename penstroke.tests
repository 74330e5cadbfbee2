import codec
import vectors { vec2 }

fn sample_at(x: F64, y: F64, time: F64 = 0.0) -> Sample { Sample { x, y, pressure: 0.6, time } }

// A wave whose pressure varies, a tap, and a stroke with a corner.
fn small_drawing() -> List<List<Sample>> {
  wave = List.filled_by(90, i => {
    t = F64(i)
    Sample { x: t, y: 20.0 * (t / 9.0).sin(), pressure: 0.5 + 0.3 * (t / 15.0).cos(), time: t * t }
  })

  [wave, [sample_at(5.0, 5.0)], [sample_at(0.0, 0.0), sample_at(9.0, 0.0), sample_at(9.0, 9.0)]]
}

test "a drawing with no strokes has no bytes" { expect encode([]) == [] and decode([]) == [] }

test "a stroke with no samples is refused" {
  expect encode([[sample_at(1.0, 1.0)], []]) fails EmptyStroke { index: 1 }
}

test "each tap is a dot, even if it trembles or is on top of the last one" {
  tap = List.filled_by(each(1, 2, 30), i => sample_at(3.0 + 0.3 * F64(i).sin(), 4.0, F64(i)))
  strokes = decode(encode([tap, tap, tap]))
  spot = vec2(3.0, 4.0)
  dot = Curve { start: spot, first_control: spot, second_control: spot, end: spot }
  expect strokes.size == 3
  expect strokes.all(decoded => decoded.is_dot() and decoded.curves() == [dot])
}

test "a tap is a dot, even if it outlasts the window" {
  // It takes 150 ms on a tablet of 1,000 Hz, and drifts by 0.15 pixels.
  tap = List.filled_by(150, i => sample_at(3.05 + 0.001 * F64(i), 4.0, F64(i)))
  expect decode(encode([tap], Options { window: each(128, 2) }))[0].is_dot()
}

test "a tap is a dot, even if it shakes to and fro" {
  tap = List.filled_by(40, i => sample_at(3.0 + 0.4 * F64(i * i).sin(), 4.0, F64(i)))
  expect decode(encode([tap], Options { corner_degrees: 30.0 }))[0].is_dot()
}

test "a tap may move by 63/64 of the tolerance, and no more" {
  start = Sample { x: 0.0, y: 0.0, pressure: 0.5, time: 0.0 }
  strokes = decode(encode([0.4921875, 0.495].map(x => [start, Sample { ..start, x, time: 4.0 }])))
  expect strokes[0].is_dot() and strokes[0].curves().map(curve => curve.end) == [vec2(0.0, 0.0)]

  // Only a straight line has a control point that's off the grid, at a third of its length.
  [line] = strokes[1].curves() else panic("there should be one curve")
  expect line.end == vec2(0.5, 0.0) and line.first_control == line.end / 3.0
}

test "a box comes back as its four sides" {
  corners = [vec2(0.0, 0.0), vec2(80.0, 0.0), vec2(80.0, 40.0), vec2(0.0, 40.0), vec2(0.0, 0.0)]
  per_side = each(1, 7, 80)
  var samples: List<Sample> = [sample_at(0.0, 0.0)]
  for side in 0..4 {
    for i in 1..=per_side {
      point = corners[side].mix(corners[side + 1], F64(i) / F64(per_side))
      samples.push(sample_at(point.x, point.y))
    }
  }

  expect decode(encode([samples]))[0].curves().map(curve => curve.end) == corners[1..]
}

// The round trip would still be proved if both sides changed the format alike.
test "bytes that the first release wrote still mean the same" {
  header = "50454e01000000000000e03fb81e85eb51b89e3f0000000000003040"
  wave = "0101d403004ab826e1925a5419283c34604b1ec6c38a0c740c13023ff0ea5e0c4ec299e35d64f68d06"
  tap = "bdb2f44f71624200010a"
  strokes = decode(codec.from_hex(header + wave + tap) else panic("it's hex"))
  expect strokes.size == 2 and strokes[1].is_dot() and strokes[1].curves()[0].end == vec2(-5.0, 7.0)

  points =
    strokes[0].curves().flat_map(curve => [curve.first_control, curve.second_control, curve.end])
  expect points.map(point => point.x) == [42.5, 49.25, 87.0, 95.25, 105.25, 117.0]
  expect points.map(point => point.y) == [64.75, -54.5, -9.25, 0.5, 18.5, 20.0]

  var spots = List<Sample>()
  View { width: 200.0, height: 200.0 }.replay(strokes[0], spot => spots.push(spot))
  expect spots.any(spot => spot.pressure == 0.24 and spot.time == 576.0)
  expect spots.last() == Sample { x: 117.0, y: 20.0, pressure: 0.39, time: 1520.0 }
}

test "it doesn't matter how the bytes are split up" {
  bytes = encode(small_drawing())
  var receiver = Decoder.new()
  for chunk in bytes.chunks(each(1, 2, 7, 29)) { receiver.push(chunk) }
  expect receiver.received == bytes.size
  expect receiver.finish() == decode(bytes)
}

test "bytes that stop anywhere give the beginning of the drawing" {
  bytes = encode(small_drawing())
  whole = decode(bytes)
  stroke_ends = List.filled_by(4, count => encode(small_drawing()[..count]).size)
  for size in 0..=bytes.size {
    var receiver = Decoder.new()
    receiver.push(bytes[..size])
    expect receiver.strokes.count(part => part.is_finished)
      == stroke_ends[1..].count(end => end <= size)
    for index, part in receiver.strokes {
      if part.is_finished { expect part == whole[index] }
      if not part.is_dot() {
        expect part.curves() == whole[index].curves()[..part.curves().size]
      }
    }

    if not stroke_ends.has(size) { expect decode(bytes[..size]) fails :truncated(_) }
  }
}

test "damage is reported where it is, and what came before it is kept" {
  expect decode("PNG") fails :invalid(0)

  bytes = encode(small_drawing())
  var receiver = Decoder.new()
  receiver.push(bytes)
  for chunk in [List.filled(8, u8(0)), bytes] {
    expect receiver.push(chunk) fails :invalid(offset) and offset == bytes.size
  }

  expect receiver.strokes == decode(bytes)
  expect receiver.finish() fails :invalid(_)
}

test "whatever damaged bytes decode to can be drawn" (at: Size, junk: List<u8>, zoom: Zoom) {
  var bytes = encode(small_drawing()), receiver = Decoder.new()
  for i, byte in junk { bytes[(at + i) % bytes.size] = byte }
  receiver.push(bytes) catch _ {}
  view = View { width: 800.0, height: 600.0, zoom }
  for decoded in receiver.strokes {
    expect decoded.curves().all(curve => curve.end.is_finite())
    view.replay(decoded, spot => {
      expect [spot.x, spot.y, spot.pressure, spot.time].all(number => number.is_finite())
    })
  }
}
