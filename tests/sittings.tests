// Draws, erases, restores and reopens in any order, and compares the far end with a plain list.
import random

import penstroke { Damaged, Decoder, Encoder, Options, View, decode, encode }

import ./helpers { add_and_lift, replayed }
import ./inputs { any_options, page, scribble }

const view = View { width: 800.0, height: 600.0 }

// A stroke as its author remembers it. It isn't whole if the app stopped before the pen was lifted.
data Mark { shape: Int, is_whole: Bool = false, is_erased: Bool = false }

// What she had drawn when there were this many bytes.
data Version { size: Int, marks: List<Mark> }

// Opens as many of the bytes as can be, and drops the rest. A far end that was sent any of those
// has to start again, as README.md says.
fn recover(edit bytes: List<u8>, edit far_end: Decoder, options: Options) -> Encoder {
  Encoder.open(bytes, edit bytes, options) catch Damaged.truncated(size) {
    bytes.truncate(size)
    if far_end.received > size { far_end = Decoder.new() }
    Encoder.open(bytes, edit bytes, options)
  }
}

test "the far end shows exactly the strokes that are left, even after crashes" (seed: Int) {
  var rng = random.new(seed)
  options = any_options(edit rng)
  shapes = List.filled_by(5, _ => scribble(edit rng, rng.between(1, 30)))
  inks = decode(encode(shapes, options))

  var encoder = Encoder.new(options), far_end = Decoder.new(), bytes = List<u8>()
  var marks = List<Mark>(), drawn = 0, versions: List<Version> = [Version { size: 0, marks: [] }]
  for _ in 0..80 {
    match rng.below(10) {
      0..=3 => {
        if drawn == 0 { marks.push(Mark { shape: rng.below(shapes.size) }) }
        samples = shapes[marks[marks.size - 1].shape]
        for sample in samples[drawn..].first_items(rng.between(1, 40)) {
          encoder.add(sample, edit bytes)
          versions.push(Version { size: bytes.size, marks })
          drawn += 1
        }

        if drawn == samples.size {
          encoder.lift(edit bytes)
          marks[marks.size - 1].is_whole = true
          drawn = 0
        }
      }
      4..=7 => {
        (number, is_erased) = (rng.between(-1, marks.size + 1), rng.chance(0.6))
        var refusal: penstroke.BadEdit? = none
        {
          if is_erased {
            encoder.erase(number, edit bytes)
          } else {
            encoder.restore(number, edit bytes)
          }
        } catch problem {
          refusal = problem
        }

        if drawn > 0 {
          expect refusal == :pen_is_down
        } else if 0 <= number < marks.size {
          expect refusal is none
          marks[number].is_erased = is_erased
        } else {
          expect refusal == :no_such_stroke
        }
      }
      8 => far_end.push(bytes[far_end.received..].first_items(rng.below(200)))
      else => {
        // A crash can lose any of the bytes that haven't been sent.
        if rng.chance(0.5) {
          bytes.truncate(max(bytes.size - rng.below(30), far_end.received))
        }

        versions.retain(version => version.size <= bytes.size)
        (marks, drawn) = (versions[versions.size - 1].marks, 0)
        encoder = recover(edit bytes, edit far_end, options)
      }
    }

    expect encoder.stroke_count() == marks.size
    versions.push(Version { size: bytes.size, marks })
  }

  _ = Encoder.open(bytes, edit bytes, options)
  for chunk in bytes[far_end.received..].chunks(rng.between(1, 9)) { far_end.push(chunk) }
  expect far_end.strokes.size == marks.size
  for number, stroke in far_end.strokes {
    Mark { shape, is_whole, is_erased } = marks[number]
    expect stroke.is_finished and stroke.is_erased == is_erased
    expect replayed(stroke, view).is_empty() == is_erased

    (curves, whole) = (stroke.curves(), inks[shape].curves())
    expect curves[0].start == whole[0].start and (stroke.is_dot() or curves == whole[..curves.size])
    if is_whole {
      expect curves == whole and (is_erased or stroke == inks[shape])
    }
  }
}

test "reopening between strokes gives the same bytes as never closing" (seed: Int) {
  var rng = random.new(seed)
  options = any_options(edit rng)
  var steady = Encoder.new(options), expected = List<u8>(), bytes = List<u8>()
  for count in 1..=6 {
    var reopened = Encoder.open(bytes, edit bytes, options)
    samples = scribble(edit rng, rng.between(1, [3, 20, 150][rng.below(3)]))
    add_and_lift(edit steady, samples, edit expected)
    add_and_lift(edit reopened, samples, edit bytes)

    (erased, restored) = (rng.below(count), rng.below(count))
    steady.erase(erased, edit expected)
    steady.restore(restored, edit expected)
    reopened.erase(erased, edit bytes)
    reopened = Encoder.open(bytes, edit bytes, options)
    reopened.restore(restored, edit bytes)
    expect bytes == expected
  }
}

test "a drawing with a flipped bit is refused as a decoder refuses it, or can be carried on" {
  var saved = page()
  var author = Encoder.open(saved, edit saved)
  author.erase(1, edit saved)
  for bit in 0..8 * saved.size {
    var bytes = copy saved, decoder = Decoder.new()
    bytes[bit / 8] ^= u8(1 << (bit % 8))
    decoder.push(bytes) catch problem {
      expect Encoder.open(bytes, edit bytes) fails refusal and refusal == problem
      continue
    }

    before = decoder.strokes
    var encoder = recover(edit bytes, edit decoder, Options {})
    encoder.add(penstroke.Sample { x: 0.0, y: 0.0, pressure: 0.0, time: 0.0 }, edit bytes)
    encoder.lift(edit bytes)
    strokes = decode(bytes)
    expect strokes.size == before.size + 1
    expect strokes[strokes.size - 1].curves()[0].end.length() == 0.0
    for number, stroke in before { expect strokes[number].curves() == stroke.curves() }
  }
}
