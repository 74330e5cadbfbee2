// Finds the corners of a stroke as its samples arrive.
//
// Samples are first thinned to marks that are at least a step apart, so that a pen that slows down
// or rests in a corner looks like one that doesn't. A mark has two arms, which follow the path back
// and forward to the first marks that are arm_length along it. An arm's direction is the way from
// one of its ends to the other, divided by the length of its path, and the mark's sharpness is how
// much the two directions differ. An arm that folds over a tip has a short direction, so where the
// pen turns straight back, the tip itself is the sharpest mark.
//
// A corner is a mark that's sharp enough, and the sharpest of those inside its arms. The first one
// wins a tie. A mark that's too near an end of the stroke to have both arms isn't a corner.

import vectors { vec2 }

import ./units { Point, steps_per_tolerance }

const mark_spacing = 1.0

// A shorter arm would take noise for a corner, and a longer one the loop of a small letter.
const arm_length = 4.0 * steps_per_tolerance

// An arm passes at most 9 marks, and the marks in use cover three arms.
const ring_size = 32

type Mark {
  point: Point = vec2(0.0, 0.0),
  sample: Int = 0,   // Its sample's number in the stroke.
  along: F64 = 0.0,  // The length of the path up to here.
  // The square of the difference, which is 2 - 2 cos(turn) for straight arms.
  sharpness: F64 = 0.0,
  arm_start: Int = 0,  // The numbers of the marks at the ends of its arms.
  arm_end: Int = 0,
}

// Marks are numbered from the start of the stroke. Each is added, then measured once it has both
// arms, and then judged once the marks inside its arms have been measured.
pub type Detector {
  min_sharpness: F64,
  ring: [Mark; ring_size] = [Mark {}; ring_size],
  samples: Int = 0,
  added: Int = 0,
  measured: Int = 0,
  judged: Int = 0,
  arm_start: Int = 0,
  has_ended: Bool = false,
}

pub fn Detector.new(min_degrees: F64) -> Detector {
  Detector { min_sharpness: 2.0 - 2.0 * min_degrees.to_radians().cos() }
}

// Call next_corner until it returns none before adding another sample.
pub fn Detector.add(edit self, point: Point) {
  sample = @samples
  @samples += 1
  var along = 0.0
  if @added > 0 {
    last = @ring[slot(@added - 1)]
    gap_squared = (point - last.point).length_squared()
    if gap_squared < mark_spacing * mark_spacing { return }
    along = last.along + gap_squared.sqrt()
  }

  @ring[slot(@added)] = Mark { point, sample, along }
  @added += 1
  while along - @ring[slot(@measured)].along >= arm_length { @measure_next() }
}

// Says that the stroke has no more samples, so that its last corners can be judged.
pub fn Detector.end_stroke(edit self) { @has_ended = true }

pub fn Detector.start_stroke(edit self) {
  (@samples, @added, @measured, @judged, @arm_start) = (0, 0, 0, 0, 0)
  @has_ended = false
}

// Returns the number of the next sample that's now known to be a corner.
pub fn Detector.next_corner(edit self) -> Int? {
  while @judged < @measured {
    number = @judged
    mark = @ring[slot(number)]
    is_sharp = mark.sharpness > @min_sharpness
    if is_sharp and mark.arm_end > @measured and not @has_ended { return none }
    @judged += 1
    if is_sharp and @is_sharpest(number) { return mark.sample }
  }

  none
}

// Returns the first sample after this one that has been added, and may yet turn out to be a corner.
pub fn Detector.first_undecided_after(self, sample: Int) -> Int? {
  for number in @judged..@added {
    mark = @ring[slot(number)]
    may_be_sharp = number >= @measured or mark.sharpness > @min_sharpness
    if mark.sample > sample and mark.along >= arm_length and may_be_sharp { return mark.sample }
  }

  none
}

// The newest mark is the end of this one's forward arm.
fn Detector.measure_next(edit self) {
  number = @measured
  @measured += 1
  Mark { point, along, .. } = @ring[slot(number)]
  if along < arm_length { return }
  while along - @ring[slot(@arm_start + 1)].along >= arm_length { @arm_start += 1 }

  before = @ring[slot(@arm_start)]
  after = @ring[slot(@added - 1)]
  arriving = (point - before.point) / (along - before.along)
  leaving = (after.point - point) / (after.along - along)
  edit mark = @ring[slot(number)]
  mark.sharpness = (leaving - arriving).length_squared()
  mark.arm_start = @arm_start
  mark.arm_end = @added - 1
}

fn Detector.is_sharpest(self, number: Int) -> Bool {
  mark = @ring[slot(number)]
  for other in mark.arm_start + 1..mark.arm_end {
    rival = @ring[slot(other)].sharpness
    if rival > mark.sharpness or (rival == mark.sharpness and other < number) { return false }
  }

  true
}

fn slot(number: Int) -> Int { number & (ring_size - 1) }
