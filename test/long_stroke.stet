// Streams one stroke of a million samples, which is over an hour without lifting the pen. It
// does so with no flushes, with ten a second, and with one after every sample.

import penstroke { Decoder, Encoder, Sample, View }

const sample_count = 1_000_000

// Loops that drift to the right. The pen never moves more than 0.7 pixels in a millisecond.
fn pen_at(time: F64) -> Sample {
  angle = time / 48.0
  pressure = 0.5 + 0.3 * (angle / 3.0).sin()
  Sample { x: 0.075 * time + 20.0 * angle.cos(), y: 30.0 * angle.sin(), pressure, time }
}

fn main() {
  stream(flush_period: none, max_bytes: sample_count / 2)
  stream(flush_period: 25, max_bytes: sample_count)
  stream(flush_period: 1, max_bytes: 6 * sample_count)
}

fn stream(flush_period: Int?, max_bytes: Int) {
  var encoder = Encoder.new(), receiver = Decoder.new(), bytes = List<u8>()
  for i in 0..sample_count {
    encoder.add(pen_at(4.0 * F64(i)), edit bytes)
    if flush_period is some(period) and i % period == 0 { encoder.flush(edit bytes) }
    receiver.push(bytes)
    bytes.clear()
  }

  encoder.lift(edit bytes)
  if bytes.size > 100 { panic("{bytes.size} bytes were held back until the end") }
  receiver.push(bytes)
  if receiver.received > max_bytes { panic("the stroke took {receiver.received} bytes") }
  [stroke] = receiver.finish() else panic("there should be one stroke")

  // Errors mustn't build up along the way. Each point may be out by half a pixel and 16 ms.
  view = View { width: F64.infinity(), height: F64.infinity() }
  var last_time = 0.0
  view.replay(stroke, spot => {
    pen = pen_at(spot.time)
    miss = (spot.x - pen.x).hypot(spot.y - pen.y)
    if miss > 0.5 + 16.0 * 0.7 { panic("the replay is {miss} pixels out at {spot.time} ms") }
    last_time = spot.time
  })

  if not last_time.is_near(4.0 * F64(sample_count - 1), 16.0) {
    panic("it ended at {last_time} ms")
  }
}
