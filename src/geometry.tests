test "eight curves make a circle, and fewer don't" (radius: Length, heading: Heading) {
  start = Pose { heading }
  turn = each(1, -1)
  var pose = start
  for count in 1..=8 {
    pose = pose.after(:curve(radius, turn))
    expect (pose.at == start.at) == (count == 8)
  }

  expect pose == start
}

test "a path ends where trigonometry says that it does" (shapes: List<Shape>) {
  var pose = Pose {}, x = 0.0, y = 0.0, angle = 0.0
  for shape in shapes {
    pose = pose.after(shape)
    (chord, bend) = match shape {
      :straight(length) => (F64(length), 0.0)
      :curve(radius, turn) => {
        half = F64(turn * 45).to_radians() / 2.0
        (2.0 * F64(radius) * half.abs().sin(), half)
      }
    }

    x += chord / 1000.0 * (angle + bend).cos()
    y += chord / 1000.0 * (angle + bend).sin()
    angle += 2.0 * bend
  }

  expect (pose.at.x.mm() - x).abs() < 0.000_001 and (pose.at.y.mm() - y).abs() < 0.000_001
}

test "parts that nearly cancel keep their sign and their digits" {
  // These are solutions of whole² - 2 * roots² = ±1, so each is ±1 / (whole + roots * √2).
  above = Coordinate { whole: 886_731_088_897, roots: -627_013_566_048 }
  below = Coordinate { whole: 367_296_043_199, roots: -259_717_522_849 }
  expect (above.mm() * 2000.0 * 2.0 * 886_731_088_897.0 - 1.0).abs() < 0.000_001
  expect (below.mm() * 2000.0 * 2.0 * 367_296_043_199.0 + 1.0).abs() < 0.000_001
}
