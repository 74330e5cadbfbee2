// Checks opening an encoder on saved bytes, whether they're whole, cut short or damaged.
import random
import vectors { vec2 }

import penstroke { Damaged, Decoder, Encoder, Options, Sample, Tolerances, View, decode, encode }

import ./helpers { add_and_lift, replayed }
import ./inputs { any_options, from_hex, page, scribble, stroke_a, stroke_b, stroke_c }

const view = View { width: 800.0, height: 600.0 }
const coarse = Options { tolerances: Tolerances { position: 5.0 } }

// Opens as many of the bytes as can be, and drops the rest. A far end that was sent any of those
// has to start again, as README.md says.
fn recover(edit bytes: List<u8>, edit far_end: Decoder, options: Options) -> Encoder {
  Encoder.open(bytes, edit bytes, options) catch Damaged.truncated(size) {
    bytes.truncate(size)
    if far_end.received > size { far_end = Decoder.new() }
    Encoder.open(bytes, edit bytes, options)
  }
}

test "a reopened drawing keeps its own tolerances" {
  (size, count) = each((28, 0), (40, 1))
  var bytes = List<u8>()
  var encoder = Encoder.open(page()[..size], edit bytes, coarse)
  expect bytes == [] and encoder.stroke_count() == count

  for samples in [stroke_a, stroke_b, stroke_c][count..] {
    add_and_lift(edit encoder, samples, edit bytes)
  }

  expect bytes == page()[size..]
}

test "opening no bytes gives a new encoder" {
  var bytes = List<u8>()
  var encoder = Encoder.open([], edit bytes, coarse)
  expect bytes == [] and encoder.stroke_count() == 0

  add_and_lift(edit encoder, stroke_a, edit bytes)
  expect bytes == encode([stroke_a], coarse)
}

test "a reopened drawing takes the corner angle and the window from the options" {
  options = each(Options { window: 8 }, Options { corner_degrees: 10.0 })
  bend = stroke_a.map(sample => Sample { ..sample, y: 0.4 * max(sample.x - 47.0, 0.0) })
  var bytes = page()
  var encoder = Encoder.open(bytes, edit bytes, options)
  add_and_lift(edit encoder, bend, edit bytes)
  expect decode(bytes)[3] == decode(encode([bend], options))[0]
  expect decode(bytes)[3] != decode(encode([bend]))[0]
}

test "opening finishes a stroke that stopped with the pen down" {
  var bytes = page()[..28] + from_hex("010194020024f8012824f80168044208")
  var encoder = Encoder.open(bytes, edit bytes)
  add_and_lift(edit encoder, stroke_b, edit bytes)

  strokes = decode(bytes)
  expect strokes.size == 2 and strokes.all(stroke => stroke.is_finished)
  expect strokes[0].curves().map(curve => curve.end) == [vec2(126.0, 0.0), vec2(252.0, 0.0)]
  expect strokes[1].is_dot() and strokes[1].curves()[0].end == vec2(50.0, 20.0)
}

test "a stroke that had only begun is finished as a dot" {
  var bytes = copy page()[..54]
  expect Encoder.open(bytes, edit bytes).stroke_count() == 3

  strokes = decode(bytes)
  expect strokes.size == 3 and strokes[..2] == decode(page())[..2]
  expect strokes[2].is_finished and strokes[2].is_dot()
  expect strokes[2].curves()[0].end == vec2(0.0, 40.0)
}

test "bytes that stop inside a packet are refused, with the longest beginning that opens" {
  packet_ends = [0, 28, 33, 40, 46, 48, 54, 61]
  size = each(0..=61)
  longest = packet_ends.last_where(end => end <= size)
  var bytes = List<u8>()
  if longest == size {
    expect Encoder.open(page()[..size], edit bytes) succeeds
    expect bytes.is_empty() == not [33, 46, 54].has(size)
  } else {
    expect Encoder.open(page()[..size], edit bytes) fails :truncated(length) and longest == length
    expect bytes == []
  }
}

test "invalid bytes are refused as a decoder refuses them" {
  var bytes = List<u8>()
  expect Encoder.open("HELLO", edit bytes) fails :invalid(0)
  expect Encoder.open(page()[..54] + List.filled(9, u8(0)), edit bytes) fails :invalid(54)
  expect bytes == []
}

test "reopening between strokes gives the same bytes as never closing" (seed: Int) {
  var rng = random.new(seed)
  options = any_options(edit rng)
  var steady = Encoder.new(options), expected = List<u8>(), bytes = List<u8>()
  for count in 1..=6 {
    var reopened = Encoder.open(bytes, edit bytes, options)
    samples = scribble(edit rng, rng.between(1, [3, 20, 150][rng.below(3)]))
    add_and_lift(edit steady, samples, edit expected)
    add_and_lift(edit reopened, samples, edit bytes)

    (erased, restored) = (rng.below(count), rng.below(count))
    steady.erase(erased, edit expected)
    steady.restore(restored, edit expected)
    reopened.erase(erased, edit bytes)
    reopened = Encoder.open(bytes, edit bytes, options)
    reopened.restore(restored, edit bytes)
    expect bytes == expected
  }
}

// This is why README.md asks for a checksum, and for the uncut copy to be kept.
test "damage can pass for a cut" {
  var bytes = page()
  bytes[33] ^= 4
  expect Encoder.open(bytes, edit bytes) fails :truncated(33)

  bytes.truncate(33)
  _ = Encoder.open(bytes, edit bytes)
  strokes = decode(bytes)
  expect strokes.size == 1 and strokes[0].is_finished and strokes[0].is_dot()
  expect strokes[0].curves()[0].end == vec2(0.0, 0.0)
}

test "a drawing with a flipped bit is refused as a decoder refuses it, or can be carried on" {
  var saved = page()
  var author = Encoder.open(saved, edit saved)
  author.erase(1, edit saved)
  for bit in 0..8 * saved.size {
    var bytes = copy saved, decoder = Decoder.new()
    bytes[bit / 8] ^= u8(1 << (bit % 8))
    decoder.push(bytes) catch problem {
      expect Encoder.open(bytes, edit bytes) fails refusal and refusal == problem
      continue
    }

    before = decoder.strokes
    var encoder = recover(edit bytes, edit decoder, Options {})
    encoder.add(Sample { x: 0.0, y: 0.0, pressure: 0.0, time: 0.0 }, edit bytes)
    encoder.lift(edit bytes)
    strokes = decode(bytes)
    expect strokes.size == before.size + 1
    expect strokes[strokes.size - 1].curves()[0].end.length() == 0.0
    for number, stroke in before { expect strokes[number].curves() == stroke.curves() }
  }
}

// ## Against a plain list
// Draws, erases, restores and reopens in any order, and compares the far end with what was left.

// A stroke as its author remembers it. It isn't whole if the app stopped before the pen was lifted.
data Mark { shape: Int, is_whole: Bool = false, is_erased: Bool = false }

// What she had drawn when there were this many bytes.
data Version { size: Int, marks: List<Mark> }

test "the far end shows exactly the strokes that are left, even after crashes" (seed: Int) {
  var rng = random.new(seed)
  options = any_options(edit rng)
  shapes = List.filled_by(5, _ => scribble(edit rng, rng.between(1, 30)))
  inks = decode(encode(shapes, options))

  var encoder = Encoder.new(options), far_end = Decoder.new(), bytes = List<u8>()
  var marks = List<Mark>(), drawn = 0, versions: List<Version> = [Version { size: 0, marks: [] }]
  for _ in 0..80 {
    match rng.below(10) {
      0..=3 => {
        if drawn == 0 { marks.push(Mark { shape: rng.below(shapes.size) }) }
        samples = shapes[marks[marks.size - 1].shape]
        for sample in samples[drawn..].first_items(rng.between(1, 40)) {
          encoder.add(sample, edit bytes)
          versions.push(Version { size: bytes.size, marks })
          drawn += 1
        }

        if drawn == samples.size {
          encoder.lift(edit bytes)
          marks[marks.size - 1].is_whole = true
          drawn = 0
        }
      }
      4..=7 => {
        (number, is_erased) = (rng.between(-1, marks.size + 1), rng.chance(0.6))
        var refusal: penstroke.BadEdit? = none
        {
          if is_erased {
            encoder.erase(number, edit bytes)
          } else {
            encoder.restore(number, edit bytes)
          }
        } catch problem {
          refusal = problem
        }

        if drawn > 0 {
          expect refusal == :pen_is_down
        } else if 0 <= number < marks.size {
          expect refusal is none
          marks[number].is_erased = is_erased
        } else {
          expect refusal == :no_such_stroke
        }
      }
      8 => far_end.push(bytes[far_end.received..].first_items(rng.below(200)))
      else => {
        // A crash can lose any of the bytes that haven't been sent.
        if rng.chance(0.5) {
          bytes.truncate(max(bytes.size - rng.below(30), far_end.received))
        }

        versions.retain(version => version.size <= bytes.size)
        (marks, drawn) = (versions[versions.size - 1].marks, 0)
        encoder = recover(edit bytes, edit far_end, options)
      }
    }

    expect encoder.stroke_count() == marks.size
    versions.push(Version { size: bytes.size, marks })
  }

  _ = Encoder.open(bytes, edit bytes, options)
  for chunk in bytes[far_end.received..].chunks(rng.between(1, 9)) { far_end.push(chunk) }
  expect far_end.strokes.size == marks.size
  for number, stroke in far_end.strokes {
    Mark { shape, is_whole, is_erased } = marks[number]
    expect stroke.is_finished and stroke.is_erased == is_erased
    expect replayed(stroke, view).is_empty() == is_erased

    (curves, whole) = (stroke.curves(), inks[shape].curves())
    expect curves[0].start == whole[0].start and (stroke.is_dot() or curves == whole[..curves.size])
    if is_whole {
      expect curves == whole and (is_erased or stroke == inks[shape])
    }
  }
}
