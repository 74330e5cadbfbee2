// Times the eraser on a page of handwriting, and on the slowest curves known that bytes can hold.

import random
import vectors { vec2 }

import penstroke { Point, Sample, Stroke, Tolerances }

import ../demo/sketch
import ../src/bits { Writer }
import ../src/format { Piece, Start }
import ../src/geometry { Handles, Offset, Position, Shape }
import ../src/units { max_coordinate }

// The best of several tries counts, since other work may share the machine.
fn time_move(name: Str, strokes: [Stroke], from: Point, to: Point, radius: F64) {
  var best = 1h, count = 0
  for _ in 0..50 {
    started = Clock.monotonic()
    count = penstroke.touched_strokes(strokes, from, to, radius).size
    best = min(best, Clock.monotonic() - started)
  }

  Console.print("{name}: found {count} in {best}")
  if best > 5ms { panic("{name} took {best}") }
}

// Whole words and shapes, piled many deep on one screen.
fn crowded_page() -> List<Stroke> {
  var rng = random.new(1), drawing = List<List<Sample>>()
  while drawing.size < 5000 {
    (left, top) = (700.0 * rng.float(), 700.0 * rng.float())
    for samples in sketch.diagram(edit rng) {
      drawing.push(samples.map(sample => Sample {
        ..sample,
        x: left + sample.x,
        y: top + sample.y,
      }))
    }
  }

  penstroke.decode(penstroke.encode(drawing[..5000]))
}

// A stroke of one curve, in a drawing whose units are steps.
fn forged(start: Position, chord: Offset, handles: Handles) -> List<Stroke> {
  var writer = Writer.new(), bytes = List<u8>()
  format.write_header(edit writer, Tolerances { position: 2.0 })
  format.write_start(edit writer, Start { position: start }, Start {})
  writer.align()
  format.write_piece(
    edit writer,
    Piece { shape: Shape { chord, handles }, is_last: true },
    Offset {},
  )
  writer.align()
  writer.drain(edit bytes)
  penstroke.decode(bytes)
}

fn main() {
  page = crowded_page()
  time_move("a short move", page, vec2(500.0, 400.0), vec2(510.0, 405.0), 8.0)
  time_move("a move across the page", page, vec2(0.0, 0.0), vec2(1000.0, 800.0), 0.0)
  time_move("a wide eraser", page, vec2(500.0, 400.0), vec2(500.0, 400.0), 300.0)

  // Each eraser below stays a step from the curve for as much of its length as it can.
  far = F64(max_coordinate)
  across = Offset { x: 2 * max_coordinate, y: 2 * max_coordinate }
  corner = Position { x: -max_coordinate, y: -max_coordinate }
  line = forged(corner, across, Handles { start: across, end: across })
  time_move("a move beside a huge line", line, vec2(-far, 1.4 - far), vec2(far, 1.4 + far), 0.0)

  // A cubic can follow an eighth of a radian of this circle to within a step.
  (angle, diagonal) = (0.125, across.point() / across.point().length())
  radius = across.point().length() / 2.0 / (angle / 2.0).sin()
  reach = 4.0 / 3.0 * (angle / 4.0).tan() * radius
  heading = diagonal.rotate(vec2((angle / 2.0).cos(), -(angle / 2.0).sin()))
  start = Offset.nearest(heading * reach) else panic("the handle is shorter than the chord")
  arc = forged(corner, across, Handles { start, end: Offset { x: start.y, y: start.x } })
  center = diagonal.perpendicular() * (radius * (angle / 2.0).cos())
  time_move("a rest inside a huge arc", arc, center, center, radius - 1.0)
}
