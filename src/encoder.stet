// Turns samples into packets while the pen is moving.

import ./corners { Detector }
import ./fit { Fitter }
import ./format { Piece, Start }
import ./geometry { Offset, Position, Shape }
import ./sender { Sender }
import ./solver { max_samples }
import ./track { Thinner, level_of }
import ./units { Point, Reading, Sample, Tolerances, allowed_error }

// A piece can have a ramp for each sample in the window.
pub type Window = Int where 2 <= it <= min(max_samples, format.max_ramps)
pub type Degrees = F64 where 0.0 < it <= 180.0

pub data Options {
  tolerances: Tolerances = Tolerances {},

  // A turn of more than this, within four tolerances of a point, is a corner.
  corner_degrees: Degrees = 50.0,

  // The most samples that are held. A smaller window emits its bytes sooner, but needs more of
  // them.
  window: Window = 128,
}

pub type BadSample = out_of_range | time_went_back

pub BadSample is Shown {
  fn text(self) -> Text {
    match self {
      :out_of_range => "a sample has a number that isn't finite, or is too large for its tolerance"
      :time_went_back => "a sample is earlier than the one before it in its stroke"
    }
  }
}

pub type Encoder {
  options: Options,
  detector: Detector,
  fitter: Fitter = Fitter.new(),
  sender: Sender,

  // The window, which is empty while the pen is up. Its first sample is the one at which the last
  // curve ended, and the three fields after the lists describe that sample.
  points: List<Point> = [],
  values: List<Values> = [],
  first_number: Int = 0,
  place: Int = 0,
  is_at_corner: Bool = false,

  pressure: Thinner = Thinner.new(0),
  time: Thinner = Thinner.new(0),
  piece: Piece = Piece {},  // It has the ramps made since the last piece was sent.
}
  claim every pub method {
    @options.window == old @options.window and if (old self).has_room() { @has_room() }
  }

// Between calls, the window is never full.
spec fn Encoder.has_room(self) -> Bool { @points.size < @options.window }

type Values { pressure: F64, time: F64 }

pub fn Encoder.new(options: Options = Options {}) -> Encoder {
  claim result.held_samples() == 0 and result.has_room()
  claim result.options.window == options.window

  detector = Detector.new(options.corner_degrees)
  Encoder { options, detector, sender: Sender.new(options.tolerances) }
}

// Takes the pen's next sample, which starts a stroke if the pen was up, and appends any bytes that
// are now settled. If the sample is refused, nothing changes, and the stroke can go on.
pub fn Encoder.add(edit self, sample: Sample, edit output: List<u8>) fails BadSample {
  claim output.starts_with(old output)
  claim if fails { identical(self, old self) and output == old output }

  reading = @options.tolerances.to_steps(sample)
  if not reading.is_in_range() { fail :out_of_range }
  if @values.last() is some(last) and reading.time < last.time { fail :time_went_back }

  if @points.is_empty() { @start_stroke(reading) }
  @points.push(reading.point)
  @values.push(Values { pressure: reading.pressure, time: reading.time })
  @detector.add(reading.point)
  @write_up_to_corners()
  if @points.size >= @options.window { @make_room() }
  @sender.emit(edit output)
}

// Ends the stroke, and appends the rest of its bytes. It does nothing if the pen is already up.
pub fn Encoder.lift(edit self, edit output: List<u8>) {
  claim output.starts_with(old output)
  claim @held_samples() == 0

  if @points.is_empty() { return }
  @detector.end_stroke()
  @write_up_to_corners()
  @write_ending()
  @points.clear()
  @values.clear()
  @sender.emit(edit output)
}

// How many samples are in the window. The bytes so far cover the positions of all earlier ones.
pub fn Encoder.held_samples(self) -> Size { @points.size }

fn Encoder.start_stroke(edit self, reading: Reading) {
  start = Start {
    position: Position.nearest(reading.point),
    pressure: level_of(reading.pressure),
    time: level_of(reading.time),
  }

  @sender.send_start(start)
  @detector.start_stroke()
  @first_number = 0
  @place = 0
  @pressure = Thinner.new(start.pressure)
  @time = Thinner.new(start.time)
}

fn Encoder.write_up_to_corners(edit self) {
  claim @points.size <= old @points.size

  while @detector.next_corner() is some(corner) {
    if corner < @first_number { continue }  // make_room ended a curve there while it was undecided.
    while @first_number < corner { @write_piece(@take_curve(corner - @first_number)) }
    @is_at_corner = true
  }
}

// Writes one curve. It stops at any sample that may yet be a corner, so that it's an endpoint if
// so.
fn Encoder.make_room(edit self) {
  undecided = @detector.first_undecided_after(@first_number)
  @write_piece(@take_curve(undecided.map(number => number - @first_number) else (@points.size - 1)))
}

fn Encoder.write_ending(edit self) {
  while not @is_resting() {
    shape = @take_curve(@points.size - 1)
    if @points.size == 1 { return @write_piece(shape, is_last: true) }
    @write_piece(shape)
  }

  for index in 1..@points.size { @track(index, 0) }
  @write_piece(Shape {}, is_last: true)
}

// Whether the point that the stroke has reached covers the whole window, as it does for a tap.
fn Encoder.is_resting(self) -> Bool {
  reached = Position.nearest(@points[0]).point()
  @points.all(point => (point - reached).length_squared() <= allowed_error * allowed_error)
}

// Fits a curve that ends no later than the limit, and removes its samples from the window.
fn Encoder.take_curve(edit self, limit: Int) -> Shape {
  claim @points.size < old @points.size

  heading = if @is_at_corner { Offset {} } else { @sender.heading }
  found = @fitter.next_curve(@points[..limit + 1], heading)
  for index in 0..found.end { @track(index + 1, @fitter.ticks[index]) }
  @points.remove_range(0, found.end)
  @values.remove_range(0, found.end)
  @first_number += found.end
  @place += found.shape.ticks()
  @is_at_corner = false
  found.shape
}

// Gives a sample's pressure and time to their tracks, at a tick of the curve that's being made.
fn Encoder.track(edit self, index: Int, tick: Int) {
  @pressure.add(@place + tick, @values[index].pressure, edit @piece.pressure)
  @time.add(@place + tick, @values[index].time, edit @piece.time)
}

fn Encoder.write_piece(edit self, shape: Shape, is_last: Bool = false) {
  if is_last {
    @pressure.finish(edit @piece.pressure)
    @time.finish(edit @piece.time)
  }

  @piece.shape = shape
  @piece.is_last = is_last
  @sender.send_piece(@piece, proof_only(@sender.ink()))
  @piece.pressure.clear()
  @piece.time.clear()
}
