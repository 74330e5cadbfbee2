// Stands in for a tablet. It makes the samples of a small diagram, drawn by a slightly unsteady
// hand.

import math { pi }
import random
import vectors { Vec2, vec2 }

import penstroke { Sample }

type Point = Vec2<F64>

// A flowing stroke swings through its waypoints, and a ruled one stops at each.
type Style = flowing | ruled

// The waypoints are pairs of x and y, and `pace` is the milliseconds from one to the next.
data Figure { style: Style, pace: F64, waypoints: Str }

const hello = """
  32,78 42,66 48,50 44,45 40,56 38,80 43,70 49,66 52,72 53,79 59,79
  67,73 69,67 64,67 62,74 67,80 75,76
  84,62 87,48 82,46 79,62 80,77 86,79 98,62 101,48 96,46 93,62 94,77 100,79
  108,69 114,66 108,70 108,78 114,79 118,72 114,66 118,69 127,67
  """

const ink = """
  229,78 235,73 238,66 237,76 241,80 247,74 250,66 249,80 254,70 260,66 262,72 263,79 268,78
  277,64 282,49 278,45 274,57 272,80 277,70 284,66 285,71 278,74 283,78 288,80 295,75
  """

const oval = "270,30 228,38 210,64 228,90 266,97 302,88 318,62 300,37 258,31"

const figures = [
  Figure { style: :flowing, pace: 55.0, waypoints: hello },
  Figure { style: :ruled, pace: 450.0, waypoints: "18,32 142,30 143,96 17,98 19,29" },
  Figure { style: :ruled, pace: 350.0, waypoints: "148,64 203,62" },
  Figure { style: :ruled, pace: 150.0, waypoints: "193,54 204,62 194,71" },
  Figure { style: :flowing, pace: 55.0, waypoints: ink },
  Figure { style: :ruled, pace: 60.0, waypoints: "240,58 240,58" },
  Figure { style: :flowing, pace: 130.0, waypoints: oval },
]

pub fn diagram(edit rng: random.Rng, samples_per_second: F64 = 240.0) -> List<List<Sample>> {
  interval = 1000.0 / samples_per_second
  var time = 0.0
  figures.map(figure => {
    waypoints = figure.waypoints.words().map(pair => parse_point(pair))
    legs = F64(waypoints.size - 1)
    duration = legs * figure.pace
    var samples = List<Sample>(), elapsed = 0.0
    while elapsed < duration {
      noise = vec2(rng.normal(), rng.normal()) * 0.05
      Point { x, y } = path_at(waypoints, figure.style, elapsed / figure.pace) + noise
      contact = min(min(elapsed + 10.0, duration - elapsed + 20.0) / 70.0, 1.0)
      pressure = contact * (0.6 + 0.2 * (elapsed / 110.0).sin() + 0.003 * rng.normal())
      samples.push(Sample { x, y, pressure, time: time + elapsed })
      elapsed += interval
    }

    time += duration + 250.0
    samples
  })
}

// The whole part of `progress` counts the waypoints that have been passed.
fn path_at(waypoints: [Point], style: Style, progress: F64) -> Point {
  last = waypoints.size - 1
  leg = progress.to_int_clamped(0, last - 1)
  t = progress - F64(leg)
  (from, to) = (waypoints[leg], waypoints[leg + 1])
  eased = t * t * (3.0 - 2.0 * t)
  swing = match style {
    :ruled => (to - from).perpendicular() * (0.01 * (pi * eased).sin())
    :flowing => {
      leaving = (to - waypoints[max(leg - 1, 0)]) / 2.0
      arriving = (waypoints[min(leg + 2, last)] - from) / 2.0
      (leaving * (1.0 - t) - arriving * t) * (t * (1.0 - t))
    }
  }

  from.mix(to, eased) + swing
}

fn parse_point(pair: Str) -> Point {
  [x, y] = pair.split(',').filter_map(number => number.to_float()) else panic("a waypoint is x,y")
  vec2(x, y)
}
