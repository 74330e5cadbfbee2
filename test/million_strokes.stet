// Reopens a drawing of a million strokes, erases them all, and restores every other one.

import vectors { vec2 }

import penstroke { Encoder, Sample }

const stroke_count = 1_000_000

fn main() {
  var encoder = Encoder.new(), bytes = List<u8>()
  for i in 0..stroke_count {
    encoder.add(Sample { x: F64(i), y: 0.0, pressure: 0.5, time: 100.0 * F64(i) }, edit bytes)
    encoder.lift(edit bytes)
  }

  encoder = Encoder.open(bytes, edit bytes)
  for number in 0..stroke_count {
    before = bytes.size
    encoder.erase(number, edit bytes)
    if not (1 <= bytes.size - before <= 16) { panic("an erasure took {bytes.size - before} bytes") }
  }

  encoder = Encoder.open(bytes, edit bytes)
  restored = List.filled_by(stroke_count / 2, i => Size(2 * i + 1))
  for number in restored {
    before = bytes.size
    encoder.restore(number, edit bytes)
    if not (1 <= bytes.size - before <= 16) { panic("restoring took {bytes.size - before} bytes") }
  }

  strokes = penstroke.decode(bytes)
  found = penstroke.touched_strokes(strokes, vec2(0.0, 0.0), vec2(F64(stroke_count), 0.0), 0.0)
  if strokes.size != stroke_count or found != restored { panic("the wrong strokes are showing") }
}
