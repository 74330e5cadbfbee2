// Jumps between opposite corners of the grid until the stroke is as long as the format allows.

import penstroke { BadSample, Encoder, Sample }

const far = 0.5 * F64(1 << 28)

// Each jump takes 2^31 ticks, and a decoder refuses a stroke of more than 2^56.
const max_jumps = 1 << 25

fn corner(number: Int) -> Sample {
  side = if number % 2 == 0 { far } else { -far }
  Sample { x: side, y: side, pressure: 0.5, time: 0.0 }
}

fn main() {
  var encoder = Encoder.new(), bytes = List<u8>(), accepted = 0
  while accepted <= max_jumps {
    encoder.add(corner(accepted), edit bytes) catch BadSample.stroke_too_long { break }
    accepted += 1
    bytes.clear()
  }

  if accepted > max_jumps { panic("the stroke grew too long to decode") }
  if accepted < max_jumps - 2000 {
    panic("the stroke was refused after only {accepted} samples")
  }

  // A flush makes no room for it.
  encoder.flush(edit bytes)
  var is_refused = false
  encoder.add(corner(accepted), edit bytes) catch BadSample.stroke_too_long { is_refused = true }
  if not is_refused { panic("a flush let the stroke grow") }

  // The refused sample can start the next stroke.
  encoder.lift(edit bytes)
  encoder.add(corner(accepted), edit bytes)
}
