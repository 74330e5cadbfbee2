// Checks erasing, restoring and reopening from outside.
import vectors { vec2 }

import penstroke { Decoder, Encoder, Options, Sample, Tolerances, View, decode, encode }

import ./helpers { add_and_lift, replayed }
import ./inputs { from_hex, page, stroke_a, stroke_b, stroke_c }

const view = View { width: 200.0, height: 200.0 }

const coarse = Options { tolerances: Tolerances { position: 5.0 } }

// Worked by hand: 24 zeros, a one, and 130 or 129 in 31 bits. Then a one, and 1 in seven bits.
const erase_1 = "0000000501000003"
const restore_1 = "0000000301000003"

test "an erased stroke keeps its place and its curves, and has no replay" {
  strokes = decode(page() + from_hex(erase_1))
  expect strokes.map(stroke => stroke.is_erased) == [false, true, false]
  expect strokes[1].is_dot() and strokes[1].curves()[0].end == vec2(50.0, 20.0)
  expect replayed(strokes[1], view) == []
}

test "a restored stroke is exactly as before, however often either edit came" {
  edits = erase_1.repeat(each(0..3)) + restore_1.repeat(each(1, 2))
  expect decode(page() + from_hex(edits)) == decode(page())
}

test "an edit takes effect with its last byte" {
  erased = page() + from_hex(erase_1)
  bytes = erased + from_hex(restore_1)
  var decoder = Decoder.new()
  for byte in bytes {
    decoder.push([byte])
    expect (decoder.strokes.get(1)?.is_erased else false)
      == (erased.size <= decoder.received < bytes.size)
  }

  expect decode(erased[..each(62..erased.size)]) fails :truncated(61)
}

test "an edit of a stroke that hasn't begun is invalid" {
  size = each(28, 40)
  expect decode(page()[..size] + from_hex(each(erase_1, restore_1))) fails :invalid(at)
    and at == size
}

test "an edit emits its bytes at once, unless it would change nothing" {
  var encoder = Encoder.new(), bytes = List<u8>()
  for samples in [stroke_a, stroke_b, stroke_c] { add_and_lift(edit encoder, samples, edit bytes) }
  encoder.restore(1, edit bytes)
  expect bytes == page()

  for _ in 0..2 { encoder.erase(1, edit bytes) }
  expect bytes == page() + from_hex(erase_1) and encoder.stroke_count() == 3

  for _ in 0..2 { encoder.restore(1, edit bytes) }
  expect bytes == page() + from_hex(erase_1 + restore_1)
}

test "a refused edit changes nothing" {
  var encoder = Encoder.new(), bytes = List<u8>()
  for count, samples in [stroke_a, stroke_b, stroke_c] {
    for number in [count, -1, Int.max_value(), Int.min_value()] {
      expect encoder.erase(number, edit bytes) fails :no_such_stroke
      expect encoder.restore(number, edit bytes) fails :no_such_stroke
    }

    for sample in samples {
      encoder.add(sample, edit bytes)
      for number in [0, 9] {
        expect encoder.erase(number, edit bytes) fails :pen_is_down
        expect encoder.restore(number, edit bytes) fails :pen_is_down
      }
    }

    expect encoder.stroke_count() == count + 1
    encoder.lift(edit bytes)
  }

  expect bytes == page()
}

test "a reopened drawing keeps its own tolerances" {
  (size, count) = each((28, 0), (40, 1))
  var bytes = List<u8>()
  var encoder = Encoder.open(page()[..size], edit bytes, coarse)
  expect bytes == [] and encoder.stroke_count() == count

  for samples in [stroke_a, stroke_b, stroke_c][count..] {
    add_and_lift(edit encoder, samples, edit bytes)
  }

  expect bytes == page()[size..]
}

test "opening no bytes gives a new encoder" {
  var bytes = List<u8>()
  var encoder = Encoder.open([], edit bytes, coarse)
  expect bytes == [] and encoder.stroke_count() == 0

  add_and_lift(edit encoder, stroke_a, edit bytes)
  expect bytes == encode([stroke_a], coarse)
}

test "a reopened drawing takes the corner angle and the window from the options" {
  options = each(Options { window: 8 }, Options { corner_degrees: 10.0 })
  bend = stroke_a.map(sample => Sample { ..sample, y: 0.4 * max(sample.x - 47.0, 0.0) })
  var bytes = page()
  var encoder = Encoder.open(bytes, edit bytes, options)
  add_and_lift(edit encoder, bend, edit bytes)
  expect decode(bytes)[3] == decode(encode([bend], options))[0]
  expect decode(bytes)[3] != decode(encode([bend]))[0]
}

test "opening finishes a stroke that stopped with the pen down" {
  var bytes = page()[..28] + from_hex("010194020024f8012824f80168044208")
  var encoder = Encoder.open(bytes, edit bytes)
  add_and_lift(edit encoder, stroke_b, edit bytes)

  strokes = decode(bytes)
  expect strokes.size == 2 and strokes.all(stroke => stroke.is_finished)
  expect strokes[0].curves().map(curve => curve.end) == [vec2(126.0, 0.0), vec2(252.0, 0.0)]
  expect strokes[1].is_dot() and strokes[1].curves()[0].end == vec2(50.0, 20.0)
}

test "a stroke that had only begun is finished as a dot" {
  var bytes = copy page()[..54]
  expect Encoder.open(bytes, edit bytes).stroke_count() == 3

  strokes = decode(bytes)
  expect strokes.size == 3 and strokes[..2] == decode(page())[..2]
  expect strokes[2].is_finished and strokes[2].is_dot()
  expect strokes[2].curves()[0].end == vec2(0.0, 40.0)
}

test "bytes that stop inside a packet are refused, with the longest beginning that opens" {
  packet_ends = [0, 28, 33, 40, 46, 48, 54, 61]
  size = each(0..=61)
  longest = packet_ends.last_where(end => end <= size)
  var bytes = List<u8>()
  if longest == size {
    expect Encoder.open(page()[..size], edit bytes) succeeds
    expect bytes.is_empty() == not [33, 46, 54].has(size)
  } else {
    expect Encoder.open(page()[..size], edit bytes) fails :truncated(length) and longest == length
    expect bytes == []
  }
}

test "invalid bytes are refused as a decoder refuses them" {
  var bytes = List<u8>()
  expect Encoder.open("HELLO", edit bytes) fails :invalid(0)
  expect Encoder.open(page()[..54] + List.filled(9, u8(0)), edit bytes) fails :invalid(54)
  expect bytes == []
}

test "a stroke that was erased in one sitting can be restored in the next" {
  var bytes = page()
  var encoder = Encoder.open(bytes, edit bytes)
  encoder.erase(1, edit bytes)

  encoder = Encoder.open(bytes, edit bytes)
  encoder.erase(1, edit bytes)
  encoder.restore(0, edit bytes)
  expect bytes == page() + from_hex(erase_1)

  encoder.restore(1, edit bytes)
  expect decode(bytes) == decode(page())
}

test "strokes are numbered across sittings" {
  var bytes = page()
  var encoder = Encoder.open(bytes, edit bytes)
  expect encoder.erase(3, edit bytes) fails :no_such_stroke

  encoder.add(stroke_b[0], edit bytes)
  expect encoder.stroke_count() == 4
  expect encoder.erase(each(0, 9), edit bytes) fails :pen_is_down

  encoder.lift(edit bytes)
  encoder.erase(3, edit bytes)
  expect decode(bytes).map(stroke => stroke.is_erased) == [false, false, false, true]
}
