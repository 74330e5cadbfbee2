// What the tests draw, and the options that they draw it with.
import codec
import math { tau }
import random
import vectors { vec2 }

import penstroke { Options, Point, Sample, Tolerances }

pub fn from_hex(hex: Str) -> List<u8> { codec.from_hex(hex) else panic("it's hex") }

// A line from (0, 0) to (100, 0), a dot at (50, 20), and a line from (0, 40) to (100, 40), as they
// were written before there were edits.
pub fn page() -> List<u8> {
  header = "50454e01000000000000e03fb81e85eb51b89e3f0000000000003040"
  from_hex(header + "010194020025900168425300" + "84200825f500010a" + "7c200825f50025900168425300")
}

fn line(y: F64, start: F64) -> List<Sample> {
  stroke_along(101, x => vec2(x, y)).map(sample => Sample { ..sample, time: start + sample.time })
}

// The strokes of the page.
pub const stroke_a = line(0.0, 0.0)
pub const stroke_b: List<Sample> = [Sample { x: 50.0, y: 20.0, pressure: 0.5, time: 1000.0 }]
pub const stroke_c = line(40.0, 2000.0)

// The path is given each sample's number. The pressure is 0.5, and the samples are 4 ms apart.
pub fn stroke_along(count: Size, path: fn(F64) -> Point) -> List<Sample> {
  List.filled_by(count, i => {
    Point { x, y } = path(F64(i))
    Sample { x, y, pressure: 0.5, time: 4.0 * F64(i) }
  })
}

pub fn polar(length: F64, angle: F64) -> Point { vec2(angle.cos(), angle.sin()) * length }

// It arrives at (0, 0) along the x axis, and leaves along the y axis.
pub fn right_angle(along: F64) -> Point { vec2(min(along, 0.0), max(along, 0.0)) }

// A pen that curves, turns sharply, doubles back, rests, trembles and jumps. Its times may repeat.
pub fn scribble(edit rng: random.Rng, count: Size) -> List<Sample> {
  var point = vec2(rng.normal(), rng.normal()) * 500.0, pressure = rng.float()
  var time = 1.8e12 * rng.float(), angle = 0.0, turn = 0.0, speed = 1.0
  tremble = [0.0, 0.05, 0.6][rng.below(3)]
  List.filled_by(count, _ => {
    if rng.chance(0.04) { speed = [0.0, 0.02, 0.3, 1.0, 4.0, 30.0][rng.below(6)] }
    if rng.chance(0.05) { turn = 0.1 * rng.normal() }
    angle += if rng.chance(0.02) { F64(45 * rng.below(8)).to_radians() } else { turn }
    point += polar(if rng.chance(0.005) { 300.0 } else { speed }, angle)
    pressure = if rng.chance(0.02) { rng.float() } else { (pressure + 0.01 * rng.normal()).abs() }
    time += if rng.chance(0.01) { 900.0 } else { 4.17 * F64(rng.below(3)) }
    Sample {
      x: point.x + tremble * rng.normal(),
      y: point.y + tremble * rng.normal(),
      pressure,
      time,
    }
  })
}

pub fn any_options(edit rng: random.Rng) -> Options {
  tolerances = [
    Tolerances {},
    Tolerances { position: 0.1 },
    Tolerances { position: 3.0 },
    Tolerances { position: 0.03, pressure: 0.001, time: 1.0 },
    Tolerances { position: 7.0, pressure: 0.4, time: 500.0 },
  ][rng.below(5)]

  window = [2, 5, 7, 24, 128, 256][rng.below(6)]
  Options { tolerances, window, corner_degrees: F64(rng.between(10, 180)) }
}

// ## Corners
// Each has its tip at (0, 0).

pub fn brisk_right_angle() -> List<Sample> { stroke_along(20, i => right_angle(3.0 * i - 28.5)) }

pub fn trembling_right_angle() -> List<Sample> {
  stroke_along(401, i => right_angle(0.05 * (i - 200.0)) + polar(0.15, 3.0 * (i - 200.0)))
}

pub fn turn_of_53_degrees() -> List<Sample> {
  stroke_along(102, i => {
    if i < 51.0 { vec2((i - 51.0) / 5.0, 0.0) } else { vec2(0.12, 0.16) * (i - 51.0) }
  })
}

// From 0.02 to 4 pixels a sample.
pub fn any_speed(edit rng: random.Rng) -> F64 {
  if rng.chance(0.5) { 0.02 * F64(50).pow(rng.float()) } else { 1.0 + 3.0 * rng.float() }
}

// Two straight legs that point any way, with the tip anywhere between two samples. The tremor goes
// round at any rate, or jumps about.
pub fn any_turn(edit rng: random.Rng, degrees: F64, speed: F64, tremor: F64) -> List<Sample> {
  (heading, phase, rate) = (tau * rng.float(), rng.float(), tau * rng.float())
  turn = degrees.to_radians() * if rng.chance(0.5) { 1.0 } else { -1.0 }
  is_steady = rng.chance(0.5)
  leg = 3 + (6.0 / speed).to_int_clamped(0, 1000)
  stroke_along(2 * leg, i => {
    along = (i - F64(leg) + phase) * speed
    shake = if is_steady {
      polar(tremor, rate * i)
    } else {
      polar(tremor * rng.float().sqrt(), tau * rng.float())
    }

    polar(along, if along < 0.0 { heading } else { heading + turn }) + shake
  })
}

// How far a hand trembles, the turn that's always a corner for it, and the one that never is.
pub table Hand | tremor: F64 | plain_degrees: F64 | gentle_degrees: F64 {
  steady       | 0.0         | 52.0               | 48.0
  unsteady     | 0.15        | 70.0               | 30.0
  shaky        | 0.25        | 90.0               | 15.0
}
