import math { tau }
import random

fn corners_of(points: [Point], min_degrees: F64 = 50.0, forbidden: Size = 0) -> List<Int> {
  var detector = Detector.new(min_degrees), corners = List<Int>(), undecided = 0
  for number in 0..=points.size {
    if points.get(number) is some(point) {
      detector.add(point, is_forbidden: number < forbidden)
    } else {
      detector.end_stroke()
    }

    while detector.next_corner() is some(corner) {
      expect corner >= undecided  // A sample that was decided stays so.
      corners.push(corner)
    }

    undecided = max(undecided, detector.first_undecided_after(0) else (number + 1))
  }

  corners
}

// How much one mark's backward arm differs from another's forward arm, if both have arms.
fn turn_between(arms: [(Point, Point)?], first: Int, last: Int) -> F64 {
  if first < 0 or last >= arms.size { return 0.0 }
  (arriving, _) = arms[first] else return 0.0
  (_, leaving) = arms[last] else return 0.0
  (leaving - arriving).length()
}

// Follows the description at the top of corners.stet, with the whole stroke at hand.
fn plain_corners(points: [Point], forbidden: Size) -> List<Int> {
  var marks: List<Int> = [0], along: List<F64> = [0.0], dragged = points[0]
  for number, point in points {
    distance = (point - dragged).length()
    if distance < 3.0 { continue }
    dragged = point.mix(dragged, 2.0 / distance)
    along.push(along[along.size - 1] + (point - points[marks[marks.size - 1]]).length())
    marks.push(number)
  }

  arms: List<(Point, Point)?> = List.filled_by(marks.size, i => {
    if marks[i] < forbidden { return none }
    a = try along.find_last_where(there => along[i] - there >= 8.0)
    b = try along.find_where(there => there - along[i] >= 8.0)
    arriving = (points[marks[i]] - points[marks[a]]) / (along[i] - along[a])
    (arriving, (points[marks[b]] - points[marks[i]]) / (along[b] - along[i]))
  })

  enough = 2.0 * F64(25).to_radians().sin()
  sharpness = List.filled_by(marks.size, i => turn_between(arms, i, i))
  var corners = List<Int>()
  for i, own in sharpness {
    is_sharpest = marks.size.all_below(j => {
      (along[j] - along[i]).abs() >= 8.0 or sharpness[j] < own or (sharpness[j] == own and j >= i)
    })

    is_sharp = [i - 1, i, i + 1].any(j => {
      turn_between(arms, min(i, j), max(i, j)) > enough
        and (along[j] - along[i]).abs() <= 16.0
        and (sharpness[j] < own or (sharpness[j] == own and j >= i))
    })

    if is_sharpest and is_sharp and own > enough / 2.0 { corners.push(marks[i]) }
  }

  corners
}

// Two straight legs of 60 steps, each of the given number of samples.
fn bend(degrees: F64, samples: Size) -> List<Point> {
  leaving = vec2(degrees.to_radians().cos(), degrees.to_radians().sin())
  List.filled_by(2 * samples + 1, i => {
    (if i < samples { vec2(1.0, 0.0) } else { leaving }) * (60.0 * F64(i - samples) / F64(samples))
  })
}

test "a sharp turn is one corner, at its tip, at any speed" {
  samples = each(1, 3, 20, 60, 240)
  expect corners_of(bend(each(55.0, 90.0, -135.0, 180.0), samples)) == [samples]
}

test "a gentle turn is a corner only if the angle is set lower" {
  expect corners_of(bend(45.0, 20)) == []
  expect corners_of(bend(45.0, 20), min_degrees: 40.0) == [20]
}

test "a turn that a flush cuts short needs four fifths of the angle" {
  (min_degrees, share) = (each(50.0, 120.0, 180.0), each(0.78, 0.82))
  points = bend(share * min_degrees, 10)[..12]
  var detector = Detector.new(min_degrees)
  for point in points {
    detector.add(point, is_forbidden: false)
    expect detector.next_corner() is none
  }

  detector.hurry(points[11])
  expect detector.next_corner() == if share > 0.8 { 10 } else { none }
}

test "a pen that rests in a corner makes it only once" {
  points = bend(90.0, 20)
  rest = List.filled_by(1000, i => vec2(0.3 * F64(i).sin(), 0.3 * F64(i).cos()))
  expect corners_of(points[..21] + rest + points[21..]) == [20]
}

test "a circle and a tap have no corners" {
  circle = List.filled_by(101, i => {
    angle = tau * F64(i) / 100.0
    vec2(angle.cos(), angle.sin()) * 30.0
  })

  expect corners_of(circle) == []
  expect corners_of(circle[..1]) == []
}

test "it finds the same corners as a plain version" (seed: Int) {
  var rng = random.new(seed), point = vec2(0.0, 0.0), angle = 0.0
  speed = each(0.5, 1.1, 4.0, 30.0)
  points = List.filled_by(300, _ => {
    angle += rng.normal() * if rng.chance(0.1) { 2.0 } else { 0.1 }
    point += vec2(angle.cos(), angle.sin()) * (speed * rng.float())
    point
  })

  forbidden = each(0, 150)
  expect corners_of(points, forbidden: forbidden) == plain_corners(points, forbidden)
}
