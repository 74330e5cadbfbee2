// Finds the corners of a stroke as its samples arrive.
//
// Samples are first thinned to marks. The pen drags a point behind it on a leash, and a sample is a
// mark if it pulls that point by a step or more. So a pen that slows down, rests or trembles looks
// like one that doesn't.
//
// A mark has two arms, which follow the path back and forward to the first marks that are
// arm_length along it. An arm's direction is the way from one of its ends to the other, divided by
// the length of its path, and the mark's sharpness is how much the two directions differ. An arm
// that folds over a tip has a short direction, so where the pen turns straight back, the tip itself
// is the sharpest mark.
//
// A tip that falls between two marks splits its turn between them. So two neighbors are measured as
// one too, by the first's backward arm and the second's forward arm, if they're at most two arms
// apart. That turn counts for the sharper of them, if it has at least half of what's needed itself.
//
// A corner is a mark that's sharp enough, and the sharpest of those inside its arms. The first one
// wins a tie. A mark that's too near an end of the stroke to have both arms isn't a corner, and
// nor is one that the caller forbids.
//
// A flush can't wait for arms to grow, so it hurries. It measures the marks up to the last at which
// the pen has plainly turned, with forward arms that end at the pen, and takes a smaller turn to be
// enough. The last mark that's measured may have half of a turn, and no neighbor yet to pair with.
// It's then sharp if it has that smaller turn itself, or if the pen is brisk, which means that the
// next mark is one to two arms further on.
//
// The sample at which a flush ends the ink then stands in for each mark that's still undecided. A
// brisk pen is too far past its mark for that to do, which is why half of a turn is enough for it.

must not panic

import vectors { vec2 }

import ./units { Point, steps_per_tolerance }

const mark_spacing = 1.0
const leash = steps_per_tolerance

// A shorter arm would take noise for a corner, and a longer one the loop of a small letter.
const arm_length = 4.0 * steps_per_tolerance

// Marks that are further apart have no point between them that's within an arm of both.
const max_pair_gap = 2.0 * arm_length

// An arm that a flush cuts short may not show all of a turn, so this share of one is enough.
const hurried_share = 0.8

// Marks are a step apart, so an arm reaches its length in this many. The count only matters past
// 2^53 steps, where a float can't tell that the path has grown by one.
const max_arm_marks = 9

// The marks in use cover three arms.
const ring_size = 32

pub const max_stroke_samples = 1 << 56

// What's known of a mark. Only one that's open or sharp may yet be a corner.
type Verdict =
  | ineligible  // It has no backward arm, or the caller forbids it, so it's never measured.
  | open        // It's yet to be measured, or has half of a turn and waits for the next mark to be.
  | blunt
  | sharp

// A point of the path, and the length of the path up to there.
type Spot { point: Point = vec2(0.0, 0.0), along: F64 = 0.0 }

// Where the path is once it has gone straight on to this point.
fn Spot.moved_to(self, point: Point) -> Spot {
  Spot { point, along: @along + (point - @point).length_squared().sqrt() }
}

fn direction(from: Spot, to: Spot) -> Point { (to.point - from.point) / (to.along - from.along) }

type Mark {
  spot: Spot = Spot {},
  sample: Size = 0,  // The number in the stroke of its sample, or of one that stands in for that.
  verdict: Verdict = :ineligible,
  arriving: Point = vec2(0.0, 0.0),  // Its backward arm's direction.
  sharpness: F64 = 0.0,
  arm_start: Size = 0,  // The numbers of the marks at the ends of its arms.
  arm_end: Size = 0,
}

// Marks are numbered from the start of the stroke. Each is added, then measured once it has both
// arms, and then judged once the marks inside its arms have been measured.
pub type Detector {
  min_sharpness: F64,
  hurried_sharpness: F64,
  ring: [Mark; ring_size] = [Mark {}; ring_size],
  pub readonly samples: Size = 0,
  dragged: Point = vec2(0.0, 0.0),
  added: Size = 0,
  measured: Size = 0,
  pub readonly judged: Size = 0,
  arm_start: Size = 0,
  pub readonly has_ended: Bool = false,

  // The corners that have been reported in this stroke.
  pub readonly found: ProofOnly<List<Int>> = proof_only([]),
}
  claim @judged <= @measured <= @added <= @samples
  claim @added - @measured <= max_arm_marks + 1 and @added - @judged <= ring_size
  claim every number in @judged..@added {
    mark = @ring[slot(number)]
    mark.sample < @samples
      and mark.arm_end <= number + max_arm_marks
      and every earlier in @judged..number { @ring[slot(earlier)].sample <= mark.sample }
  }

// Whether the sample may yet be reported as a corner.
pub spec fn Detector.is_undecided(self, sample: Int) -> Bool {
  opaque

  sample >= @samples or any number in @judged..@added {
    @ring[slot(number)].sample == sample and @may_be_corner(number)
  }
}

// Whether every sample that was decided before still is.
pub spec fn Detector.has_narrowed(self, before: Detector) -> Bool {
  every sample: Size {
    if @is_undecided(sample) { before.is_undecided(sample) }
  }
}

// Whether every corner that's known has been reported.
pub spec fn Detector.has_reported_all(self) -> Bool {
  @judged == @measured or (not @has_ended and @is_waiting(@judged))
}

pub spec fn Detector.has_short_arms(self) -> Bool { @added - @measured <= max_arm_marks }
pub spec fn Detector.is_ready(self) -> Bool { @has_reported_all() and @has_short_arms() }

pub fn Detector.new(min_degrees: F64) -> Detector {
  claim never panics

  Detector {
    min_sharpness: sharpness_of(min_degrees),
    hurried_sharpness: sharpness_of(hurried_share * min_degrees),
  }
}

// A sharpness is kept as the square of the difference, which saves taking a root. This is the
// sharpness of a turn between two straight arms.
fn sharpness_of(degrees: F64) -> F64 { 2.0 - 2.0 * degrees.to_radians().cos() }

fn sharpness_between(arriving: Point, leaving: Point) -> F64 {
  (leaving - arriving).length_squared()
}

// Half of the difference is a quarter of its square.
fn half_turn(sharpness: F64) -> F64 { sharpness / 4.0 }

// Call next_corner until it returns none before adding another sample.
pub fn Detector.add(edit self, point: Point, is_forbidden: Bool) {
  proved require @is_ready(), @samples < max_stroke_samples

  claim never panics
  claim terminates
  claim @samples == old @samples + 1 and @has_narrowed(old self)
  claim @has_short_arms()
  claim if is_forbidden { not @is_undecided(old @samples) }

  sample = @samples
  @samples += 1
  var spot = Spot { point }
  if @added > 0 {
    pull = point - @dragged
    if pull.length_squared() < (leash + mark_spacing) * (leash + mark_spacing) { return }
    @dragged = point - pull / pull.length_squared().sqrt() * leash
    spot = @spot(@added - 1).moved_to(point)
  } else {
    @dragged = point
  }

  while @arm_start + 1 < @added and spot.along - @spot(@arm_start + 1).along >= arm_length {
    @arm_start += 1
  }

  var mark = Mark { spot, sample, arm_start: @arm_start }
  if spot.along >= arm_length and not is_forbidden {
    mark.arriving = direction(@spot(@arm_start), spot)
    mark.verdict = :open
  }

  @ring[slot(@added)] = mark
  @added += 1
  while @is_next_arm_complete(spot.along) {
    decreases @added - @measured

    @measure_next(spot, @min_sharpness)
  }
}

// Whether the newest mark, which is this far along, ends the forward arm of the next to measure.
fn Detector.is_next_arm_complete(self, along: F64) -> Bool {
  claim if result { @measured < @added }

  marks = @added - 1 - @measured
  marks > 0 and (along - @spot(@measured).along >= arm_length or marks >= max_arm_marks)
}

// Says that the stroke has no more samples, so that its last corners can be judged.
pub fn Detector.end_stroke(edit self) {
  claim @has_ended and @has_narrowed(old self)

  @has_ended = true
}

pub fn Detector.start_stroke(edit self) {
  claim @samples == 0 and @found == [] and @is_ready()

  @found = proof_only([])
  (@samples, @added, @measured, @judged, @arm_start) = (0, 0, 0, 0, 0)
  @has_ended = false
}

// Returns the number of the next sample that's now known to be a corner.
pub fn Detector.next_corner(edit self) -> Size? {
  claim never panics
  claim terminates
  claim @has_narrowed(old self)
  claim result is none or @judged > old @judged
  claim if result is some(corner) {
    @found == old @found + [corner]
      and corner < @samples
      and (old self).is_undecided(corner)
      and (every sample in 0..corner { not @is_undecided(sample) })
  } else {
    @found == old @found and @has_reported_all()
  }

  while @judged < @measured {
    number = @judged
    mark = @ring[slot(number)]
    if not @has_ended and @is_waiting(number) { return none }
    @judged += 1
    if mark.verdict == :sharp and @is_sharpest(number) {
      @found = proof_only(@found + [mark.sample])
      return mark.sample
    }
  }

  none
}

// Returns the first sample after this one that has been added, and may yet turn out to be a corner.
pub fn Detector.first_undecided_after(self, sample: Size) -> Size? {
  claim never panics
  claim if result is some(first) { sample < first < @samples and @is_undecided(first) }
  claim every between in sample + 1..(result else @samples) { not @is_undecided(between) }

  for number in @judged..@added {
    candidate = @ring[slot(number)].sample
    if candidate > sample and @may_be_corner(number) { return candidate }
  }

  none
}

fn Detector.spot(self, number: Int) -> Spot { @ring[slot(number)].spot }

fn Detector.may_be_corner(self, number: Int) -> Bool {
  @ring[slot(number)].verdict is :open | :sharp
}

// Whether a measured mark can't be judged until more have been measured.
fn Detector.is_waiting(self, number: Size) -> Bool {
  mark = @ring[slot(number)]
  match mark.verdict {
    :ineligible | :blunt => false
    :open => number + 1 == @measured
    :sharp => mark.arm_end > @measured
  }
}

// Measures the next mark, whose forward arm ends at `after`, against the sharpness that's needed.
fn Detector.measure_next(edit self, after: Spot, enough: F64) {
  proved require @measured < @added

  claim @measured == old @measured + 1
  claim @has_narrowed(old self)

  number = @measured
  @measured += 1
  edit mark = @ring[slot(number)]
  if mark.verdict != :open { return }
  leaving = direction(mark.spot, after)
  mark.sharpness = sharpness_between(mark.arriving, leaving)
  mark.arm_end = @added - 1
  if mark.sharpness > enough {
    mark.verdict = :sharp
  } else if mark.sharpness <= half_turn(enough) {
    mark.verdict = :blunt
  }

  if @ring[slot(number - 1)].verdict != :ineligible {
    @weigh_pair(number, sharpness_between(@ring[slot(number - 1)].arriving, leaving) > enough)
  }
}

// Takes whether a mark and the one before it are sharp together, which settles the earlier one.
inline fn Detector.weigh_pair(edit self, number: Size, is_sharp: Bool) {
  (first, second) = (slot(number - 1), slot(number))
  if is_sharp and @spot(number).along - @spot(number - 1).along <= max_pair_gap {
    sharper = if @ring[second].sharpness > @ring[first].sharpness { second } else { first }
    if @ring[sharper].verdict == :open { @ring[sharper].verdict = :sharp }
  }

  if @ring[first].verdict == :open { @ring[first].verdict = :blunt }
}

fn Detector.is_sharpest(self, number: Int) -> Bool {
  mark = @ring[slot(number)]
  for other in mark.arm_start + 1..mark.arm_end {
    rival = @ring[slot(other)].sharpness
    if rival > mark.sharpness or (rival == mark.sharpness and other < number) { return false }
  }

  true
}

fn slot(number: Int) -> Int { number & (ring_size - 1) }

// ## Flushing

// Measures the marks up to the last whose line the pen, which is at this point, has left. Then
// next_corner reports any corners among them, without waiting for more samples.
pub fn Detector.hurry(edit self, point: Point) {
  claim never panics
  claim terminates
  claim @has_narrowed(old self) and @measured >= old @measured

  var end = @added
  while end > @measured and not @ring[slot(end - 1)].is_left_by(point) { end -= 1 }

  pen = @spot(@added - 1).moved_to(point)
  while @measured < end { @measure_next(pen, @hurried_sharpness) }

  @stop_waiting_for_rivals()
  if @judged < @measured and @is_sharp_without_pair(@measured - 1) {
    @ring[slot(@measured - 1)].verdict = :sharp
  }
}

// Whether the point is more than the tolerance from the line that leads straight on from this mark.
fn Mark.is_left_by(self, point: Point) -> Bool {
  if @verdict == :ineligible { return false }
  way = point - @spot.point
  ahead = way.dot(@arriving)
  miss = if ahead > 0.0 { way - @arriving * (ahead / @arriving.length_squared()) } else { way }
  miss.length_squared() > steps_per_tolerance * steps_per_tolerance
}

// Cuts each forward arm short of the marks that aren't measured, so that they can't delay a corner.
fn Detector.stop_waiting_for_rivals(edit self) {
  for number in @judged..@measured {
    edit mark = @ring[slot(number)]
    mark.arm_end = min(mark.arm_end, @measured)
  }
}

// Whether a flush makes do with a mark that has half of a turn, and is waiting for the next.
fn Detector.is_sharp_without_pair(self, number: Size) -> Bool {
  mark = @ring[slot(number)]
  mark.verdict == :open and (mark.sharpness > @hurried_sharpness or @is_brisk_after(number))
}

fn Detector.is_brisk_after(self, number: Size) -> Bool {
  number + 1 < @added
    and arm_length <= @spot(number + 1).along - @spot(number).along <= max_pair_gap
}

// If any sample so far turns out to be a corner, this one will be reported in its place.
pub fn Detector.stand_in(edit self, sample: Size) {
  proved require sample < @samples

  claim never panics
  claim terminates
  claim if (old self).is_ready() { @is_ready() }
  claim every other in 0..@samples {
    if @is_undecided(other) {
      other == sample and any was in 0..@samples { (old self).is_undecided(was) }
    }
  }

  prove every number in @judged..@added {
    if @may_be_corner(number) { @is_undecided(@ring[slot(number)].sample) }
  }

  for number in @judged..@added { @ring[slot(number)].sample = sample }
}
