// Checks erasing and restoring from outside.
import vectors { vec2 }

import penstroke { Decoder, Encoder, View, decode }

import ./helpers { add_and_lift, replayed }
import ./inputs { from_hex, page, stroke_a, stroke_b, stroke_c }

const view = View { width: 200.0, height: 200.0 }

// Worked by hand: 24 zeros, a one, and 130 or 129 in 31 bits. Then a one, and 1 in seven bits.
const erase_1 = "0000000501000003"
const restore_1 = "0000000301000003"

test "an erased stroke keeps its place and its curves, and has no replay" {
  strokes = decode(page() + from_hex(erase_1))
  expect strokes.map(stroke => stroke.is_erased) == [false, true, false]
  expect strokes[1].is_dot() and strokes[1].curves()[0].end == vec2(50.0, 20.0)
  expect replayed(strokes[1], view) == []
}

test "a restored stroke is exactly as before, however often either edit came" {
  edits = erase_1.repeat(each(0..3)) + restore_1.repeat(each(1, 2))
  expect decode(page() + from_hex(edits)) == decode(page())
}

test "an edit takes effect with its last byte" {
  erased = page() + from_hex(erase_1)
  bytes = erased + from_hex(restore_1)
  var decoder = Decoder.new()
  for byte in bytes {
    decoder.push([byte])
    expect (decoder.strokes.get(1)?.is_erased else false)
      == (erased.size <= decoder.received < bytes.size)
  }

  expect decode(erased[..each(62..erased.size)]) fails :truncated(61)
}

test "an edit of a stroke that hasn't begun is invalid" {
  size = each(28, 40)
  expect decode(page()[..size] + from_hex(each(erase_1, restore_1))) fails :invalid(at)
    and at == size
}

test "an edit emits its bytes at once, unless it would change nothing" {
  var encoder = Encoder.new(), bytes = List<u8>()
  for samples in [stroke_a, stroke_b, stroke_c] { add_and_lift(edit encoder, samples, edit bytes) }
  encoder.restore(1, edit bytes)
  expect bytes == page()

  for _ in 0..2 { encoder.erase(1, edit bytes) }
  expect bytes == page() + from_hex(erase_1) and encoder.stroke_count() == 3

  for _ in 0..2 { encoder.restore(1, edit bytes) }
  expect bytes == page() + from_hex(erase_1 + restore_1)
}

test "a refused edit changes nothing" {
  var encoder = Encoder.new(), bytes = List<u8>()
  for count, samples in [stroke_a, stroke_b, stroke_c] {
    for number in [count, -1, Int.max_value(), Int.min_value()] {
      expect encoder.erase(number, edit bytes) fails :no_such_stroke
      expect encoder.restore(number, edit bytes) fails :no_such_stroke
    }

    for sample in samples {
      encoder.add(sample, edit bytes)
      for number in [0, 9] {
        expect encoder.erase(number, edit bytes) fails :pen_is_down
        expect encoder.restore(number, edit bytes) fails :pen_is_down
      }
    }

    expect encoder.stroke_count() == count + 1
    encoder.lift(edit bytes)
  }

  expect bytes == page()
}

test "a stroke that was erased in one sitting can be restored in the next" {
  var bytes = page()
  var encoder = Encoder.open(bytes, edit bytes)
  encoder.erase(1, edit bytes)

  encoder = Encoder.open(bytes, edit bytes)
  encoder.erase(1, edit bytes)
  encoder.restore(0, edit bytes)
  expect bytes == page() + from_hex(erase_1)

  encoder.restore(1, edit bytes)
  expect decode(bytes) == decode(page())
}

test "strokes are numbered across sittings" {
  var bytes = page()
  var encoder = Encoder.open(bytes, edit bytes)
  expect encoder.erase(3, edit bytes) fails :no_such_stroke

  encoder.add(stroke_b[0], edit bytes)
  expect encoder.stroke_count() == 4
  expect encoder.erase(each(0, 9), edit bytes) fails :pen_is_down

  encoder.lift(edit bytes)
  encoder.erase(3, edit bytes)
  expect decode(bytes).map(stroke => stroke.is_erased) == [false, false, false, true]
}
