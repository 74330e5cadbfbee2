// An app that makes every public call, for test/release.sh. Add any new one here.

must only panic explicitly
must terminate

import vectors { vec2 }

import penstroke { Decoder, Encoder, Options, Sample, Stroke, Tolerances, View }

const options = Options {
  tolerances: Tolerances { position: 0.1 },
  corner_degrees: 40.0,
  window: 64,
}

const tap = Sample { x: 1.0, y: 2.0, pressure: 0.5, time: 0.0 }

fn draw() -> List<u8> {
  var encoder = Encoder.new(options), bytes = List<u8>()
  encoder.add(tap, edit bytes)
  encoder.add(Sample { ..tap, x: 9.0 }, edit bytes)
  encoder.flush(edit bytes)
  encoder.lift(edit bytes)

  encoder = Encoder.open(bytes, edit bytes, options)
  encoder.erase(0, edit bytes)
  encoder.restore(0, edit bytes)
  Console.print("{encoder.stroke_count()} {encoder.held_samples()}")
  bytes
}

fn show(strokes: [Stroke]) {
  view = View { width: 800.0, height: 600.0 }
  for stroke in strokes {
    Console.print("{stroke.is_dot()} {stroke.is_finished} {stroke.is_erased}")
    for curve in stroke.curves() { Console.print("{curve.end.x}") }
    view.replay(stroke, point => Console.print("{point.x}"))

    var points = List<Sample>()
    view.replay(stroke, point => points.push(point), until: 100.0, ink_reach: 2000.0)
    Console.print("{points.size}")
  }

  Console.print("{penstroke.touched_strokes(strokes, vec2(0.0, 0.0), vec2(5.0, 5.0), 1.0)}")
}

fn sync() {
  var decoder = Decoder.new()
  decoder.push(draw())
  Console.print("{decoder.received}")
  show(decoder.strokes)
  show(decoder.finish())
  show(penstroke.decode(penstroke.encode([[tap]], options)))
}

fn main() -> u8 {
  sync() catch problem {
    Log.line("{problem}")
    return 1
  }

  0
}
