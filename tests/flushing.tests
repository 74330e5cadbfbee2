// Checks flushing from outside.
import codec
import random
import sha256 { sha256 }

import penstroke { Options, encode }

import ./helpers { scribble }

test "drawings that are never flushed have the bytes that they had before there were flushes" {
  var rng = random.new(1)
  drawing = List.filled_by(90, i => scribble(edit rng, [2, 40, 400][i % 3]))
  var bytes = List<u8>()
  for window in [2, 5, 128] { bytes.append(encode(drawing, Options { window })) }
  expect codec.hex(sha256(bytes)[..8]) == "efdba8552da767bb"
}
