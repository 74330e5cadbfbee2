// Sends a sketch over a connection that keeps dropping, while it's being drawn. Then it prints an
// SVG picture of what arrived: halfway through, finished, and close up.

import markup
import random

import penstroke { Decoder, Encoder, Sample, Stroke, View }

import ./sketch

const whole_view = View { width: 1008.0, height: 270.0, zoom: 3.0, top: 19.0 }
const close_view = View { ..whole_view, zoom: 14.0, left: 58.0, top: 63.0 }

// Sends a few of the bytes that the receiver doesn't have yet, if there's any signal.
fn sync(bytes: [u8], edit receiver: Decoder, edit rng: random.Rng) {
  if rng.chance(0.9) { return }
  receiver.push(bytes[receiver.received..].first_items(rng.below(20)))
}

fn ink(strokes: [Stroke], view: View, until: F64 = F64.infinity()) -> List<Html> {
  var lines = List<Html>()
  for stroke in strokes {
    var previous: Sample? = none
    view.replay(stroke, to => {
      if previous is some(from) {
        width = (0.3 + 2.0 * to.pressure) * view.zoom
        path = "M{pixels(from.x)} {pixels(from.y)} L{pixels(to.x)} {pixels(to.y)}"
        lines.push("<path d='{path}' stroke-width='{pixels(width)}'/>")
      }

      previous = to
    }, until)
  }

  lines
}

// Shows the original samples in white, and the ends of the curves in orange.
fn overlay(drawing: [List<Sample>], strokes: [Stroke], view: View) -> List<Html> {
  var dots = List<Html>()
  for index, stroke in strokes {
    for sample in drawing[index] { dots.push(dot(view, sample.x, sample.y, 1, "white")) }
    for curve in stroke.curves() { dots.push(dot(view, curve.end.x, curve.end.y, 5, "orange")) }
  }

  dots
}

fn dot(view: View, x: F64, y: F64, radius: Int, color: Str) -> Html {
  (across, down) = (pixels((x - view.left) * view.zoom), pixels((y - view.top) * view.zoom))
  "<circle cx='{across}' cy='{down}' r='{radius}' fill='{color}' stroke='none'/>"
}

fn pixels(length: F64) -> Text { length.to_fixed(2) }

fn picture(drawing: [List<Sample>], strokes: [Stroke]) -> Html {
  """
    <svg xmlns="http://www.w3.org/2000/svg" width="1008" height="830" stroke="#1c2f5e" stroke-linecap="round">
    <rect width="1008" height="830" fill="#fdfaf3" stroke="none"/>
    <svg height="270">{ink(strokes, whole_view, until: 3400.0)}</svg>
    <svg y="270" height="270">{ink(strokes, whole_view)}</svg>
    <svg y="550" height="270">{ink(strokes, close_view)}{overlay(drawing, strokes, close_view)}</svg>
    </svg>
    """
}

fn main() {
  var rng = random.new(1)
  drawing = sketch.diagram(edit rng)

  var encoder = Encoder.new(), bytes = List<u8>(), receiver = Decoder.new()
  for samples in drawing {
    for sample in samples {
      encoder.add(sample, edit bytes)
      sync(bytes, edit receiver, edit rng)
    }

    encoder.lift(edit bytes)
  }

  while receiver.received < bytes.size { sync(bytes, edit receiver, edit rng) }
  strokes = receiver.finish()

  sample_count = drawing.sum(samples => samples.size)
  curve_count = strokes.sum(stroke => stroke.curves().size)
  Log.line("{sample_count} samples became {curve_count} curves in {bytes.size} bytes")
  Console.print(picture(drawing, strokes).text())
}
