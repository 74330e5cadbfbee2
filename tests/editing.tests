// Checks erasing, restoring and reopening from outside.
import vectors { vec2 }

import penstroke { Decoder, View, decode }

import ./helpers { from_hex, page, replayed }

const view = View { width: 200.0, height: 200.0 }

// Worked by hand: 24 zeros, a one, and 130 or 129 in 31 bits. Then a one, and 1 in seven bits.
const erase_1 = "0000000501000003"
const restore_1 = "0000000301000003"

test "an erased stroke keeps its place and its curves, and has no replay" {
  strokes = decode(page() + from_hex(erase_1))
  expect strokes.map(stroke => stroke.is_erased) == [false, true, false]
  expect strokes[1].is_dot() and strokes[1].curves()[0].end == vec2(50.0, 20.0)
  expect replayed(strokes[1], view) == []
}

test "a restored stroke is exactly as before, however often either edit came" {
  edits = erase_1.repeat(each(0..3)) + restore_1.repeat(each(1, 2))
  expect decode(page() + from_hex(edits)) == decode(page())
}

test "an edit takes effect with its last byte" {
  erased = page() + from_hex(erase_1)
  bytes = erased + from_hex(restore_1)
  var decoder = Decoder.new()
  for byte in bytes {
    decoder.push([byte])
    expect (decoder.strokes.get(1)?.is_erased else false)
      == (erased.size <= decoder.received < bytes.size)
  }

  expect decode(erased[..each(62..erased.size)]) fails :truncated(61)
}

test "an edit of a stroke that hasn't begun is invalid" {
  size = each(28, 40)
  expect decode(page()[..size] + from_hex(each(erase_1, restore_1))) fails :invalid(at)
    and at == size
}
