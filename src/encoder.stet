// Turns samples into packets while the pen is moving.

import ./corners { Detector }
import ./fit { Fit, Fitter }
import ./format
import ./geometry { Offset, Position, Shape }
import ./inker { Inker }
import ./solver { max_samples }
import ./units { Point, Reading, Sample, Tolerances, allowed_error }

// A piece can have a ramp for each sample in the window.
pub type Window = Int where 2 <= it <= min(max_samples, format.max_ramps)
pub type Degrees = F64 where 0.0 < it <= 180.0

pub data Options {
  tolerances: Tolerances = Tolerances {},

  // A turn of more than this, within four tolerances of a point, is a corner.
  corner_degrees: Degrees = 50.0,

  // The most samples that are held. A smaller window emits its bytes sooner, but needs more of
  // them.
  window: Window = 128,
}

pub type BadSample = out_of_range | time_went_back

pub BadSample is Shown {
  fn text(self) -> Text {
    match self {
      :out_of_range => "a sample has a number that isn't finite, or is too large for its tolerance"
      :time_went_back => "a sample is earlier than the one before it in its stroke"
    }
  }
}

pub type Encoder {
  options: Options,
  detector: Detector,
  fitter: Fitter = Fitter.new(),
  inker: Inker,

  // The window, which is empty while the pen is up. Its first sample is the one at which the last
  // curve ended, and the two fields after the lists describe that sample.
  points: List<Point> = [],
  readings: List<Reading> = [],
  first_number: Int = 0,
  is_at_corner: Bool = false,
}
  claim every pub method {
    @options.window == old @options.window and if (old self).has_room() { @has_room() }
  }

// Between calls, the window is never full.
spec fn Encoder.has_room(self) -> Bool { @points.size < @options.window }

// Every sample of a rest is at the one tick of a curve that never moves.
const resting_ticks = [0; max_samples]

pub fn Encoder.new(options: Options = Options {}) -> Encoder {
  claim result.held_samples() == 0 and result.has_room()
  claim result.options.window == options.window

  detector = Detector.new(options.corner_degrees)
  Encoder { options, detector, inker: Inker.new(options.tolerances) }
}

// Takes the pen's next sample, which starts a stroke if the pen was up, and appends any bytes that
// are now settled. If the sample is refused, nothing changes, and the stroke can go on.
pub fn Encoder.add(edit self, sample: Sample, edit output: List<u8>) fails BadSample {
  claim output.starts_with(old output)
  claim if fails { identical(self, old self) and output == old output }

  reading = @options.tolerances.to_steps(sample)
  if not reading.is_in_range() { fail :out_of_range }
  if @readings.last() is some(last) and reading.time < last.time { fail :time_went_back }

  if @points.is_empty() { @start_stroke(reading) }
  @points.push(reading.point)
  @readings.push(reading)
  @detector.add(reading.point)
  @write_up_to_corners()
  if @points.size >= @options.window { @make_room() }
  @inker.emit(edit output)
}

// Ends the stroke, and appends the rest of its bytes. It does nothing if the pen is already up.
pub fn Encoder.lift(edit self, edit output: List<u8>) {
  claim output.starts_with(old output)
  claim @held_samples() == 0

  if @points.is_empty() { return }
  @detector.end_stroke()
  @write_up_to_corners()
  @write_ending()
  @points.clear()
  @readings.clear()
  @inker.emit(edit output)
}

// How many samples are in the window. The bytes so far cover the positions of all earlier ones.
pub fn Encoder.held_samples(self) -> Size { @points.size }

fn Encoder.start_stroke(edit self, reading: Reading) {
  @inker.start(reading)
  @detector.start_stroke()
  @first_number = 0
}

fn Encoder.write_up_to_corners(edit self) {
  claim @points.size <= old @points.size

  while @detector.next_corner() is some(corner) {
    if corner < @first_number { continue }  // make_room ended a curve there while it was undecided.
    while @first_number < corner { @write_curve(corner - @first_number) }
    @is_at_corner = true
  }
}

// Writes one curve. It stops at any sample that may yet be a corner, so that it's an endpoint if
// so.
fn Encoder.make_room(edit self) {
  undecided = @detector.first_undecided_after(@first_number)
  @write_curve(undecided.map(number => number - @first_number) else (@points.size - 1))
}

fn Encoder.write_ending(edit self) {
  while not @is_resting() {
    @write_curve(@points.size - 1, is_ending: true)
    if @points.size == 1 { return }
  }

  @inker.add_curve(Shape {}, @readings[1..], resting_ticks[..@readings.size - 1], is_last: true)
}

// Whether the point that the stroke has reached covers the whole window, as it does for a tap.
fn Encoder.is_resting(self) -> Bool {
  reached = Position.nearest(@points[0]).point()
  @points.all(point => (point - reached).length_squared() <= allowed_error * allowed_error)
}

// Writes a curve that ends no later than the limit, and removes its samples from the window.
fn Encoder.write_curve(edit self, limit: Int, is_ending: Bool = false) {
  claim @points.size < old @points.size

  heading = if @is_at_corner { Offset {} } else { @inker.sender.heading }
  Fit { shape, end } = @fitter.next_curve(@points[..limit + 1], heading)
  is_last = is_ending and end == @points.size - 1
  @inker.add_curve(shape, @readings[1..end + 1], @fitter.ticks, is_last)
  @points.remove_range(0, end)
  @readings.remove_range(0, end)
  @first_number += end
  @is_at_corner = false
}
