import random

// Each sample is a place and a value. The track is settled after each `period` of them.
fn thinned(samples: [(Int, F64)], first: Level = 0, period: Int = 128) -> List<Ramp> {
  var thinner = Thinner.new(first), ramps = List<Ramp>()
  for batch in samples.chunks(period) {
    for (place, value) in batch { thinner.add(place, value, edit ramps) }
    thinner.settle(edit ramps)
  }

  ramps
}

fn passes(ramps: [Ramp], place: Int, value: F64) -> Bool {
  var start = 0, level = 0.0
  for ramp in ramps {
    next = level + F64(ramp.rise)
    if ramp.run == 0 {
      if place == start and min(level, next) - 2.0 <= value <= max(level, next) + 2.0 {
        return true
      }
    } else if start <= place <= start + ramp.run {
      there = level + F64(ramp.rise) * F64(place - start) / F64(ramp.run)
      if (there - value).abs() <= 2.0 { return true }
    }

    start += ramp.run
    level = next
  }

  place >= start and (level - value).abs() <= 2.0
}

test "a steady rise and fall take one ramp each, and a level track takes none" {
  hill = List.filled_by(21, i => (10 * i, 50.0 - 5.0 * F64((i - 10).abs())))
  expect thinned(hill) == [Ramp { run: 100, rise: 50 }, Ramp { run: 100, rise: -50 }]
  expect thinned([(1, 10.4), (5, 9.1), (9, 10.0)], first: 10) == []
}

test "a steady rise gets a knot whenever it's settled, but a level track doesn't" {
  rise = List.filled_by(10, i => (i + 1, F64(i + 1)))
  expect thinned(rise, period: 4).map(ramp => ramp.run) == [4, 4, 2]
  expect thinned(List.filled_by(10, i => (i, 0.0)), period: 4) == []
}

test "a press that doesn't move keeps its peak" {
  press = [(0, 10.0), (0, 20.0), (0, 30.0), (0, 15.0), (0, 0.0)]
  expect thinned(press) == [Ramp { run: 0, rise: 30 }, Ramp { run: 0, rise: -30 }]
}

test "the lightest touch isn't rounded away" {
  expect level_of(0.001) == 1 and level_of(0.0) == 0
  expect thinned([(1, 0.4), (5, -0.9), (9, 0.0)])
    == [Ramp { run: 1, rise: 1 }, Ramp { run: 8, rise: -1 }]
}

test "a gap that's too long for the format gets a knot" {
  expect thinned([(max_gap, 0.0), (max_gap + 1, 0.0)]) == [Ramp { run: max_gap, rise: 0 }]
}

test "the track passes within two steps of every sample" (seed: Int) {
  var rng = random.new(seed), place = 0, value = 0.0
  (roughness, rest_chance) = (each(0.3, 1.0, 6.0), each(0.0, 0.5, 0.95))
  samples = List.filled_by(100, _ => {
    if not rng.chance(rest_chance) { place += rng.between(1, 20) }
    value += roughness * rng.normal()
    (place, value)
  })

  ramps = thinned(samples, period: each(2, 128))
  for (at, sampled) in samples { expect passes(ramps, at, sampled) }
}
