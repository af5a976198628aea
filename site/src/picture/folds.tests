fn length_of(points: [Point]) -> F64 {
  var length = 0.0
  for i, point in points { length += (points[(i + 1) % points.size] - point).length() }
  length
}

test "each loop is as long as it's meant to be, and stays clear of itself" {
  for stage, points in Folds().loops {
    length = shortest * growth.powi(stage)
    expect (length_of(points) / length).is_near(1.0, 0.1)
    expect points.all(point => point.length().is_near(1.0, 0.001))

    gap = fold_gap(length)
    neighbors = (2.0 * gap / length * F64(points.size)).to_int_clamped()
    expect close_pairs(points, 0.4 * gap, neighbors).is_empty()
  }
}

test "a loop joins up, and a length that's out of range gets the nearest loop" {
  folds = Folds()
  expect (folds.at(20.0, 1.0) - folds.at(20.0, 0.0)).length() < 0.001
  expect folds.at(0.0, 0.3) == folds.at(shortest, 0.3)
  expect folds.at(1e9, -0.25) == folds.at(longest, 0.75)
}
