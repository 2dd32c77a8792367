test "the keeper passes every zebra, and everyone ends up standing" (are_fooled: List<Bool>) {
  course = Course { are_fooled }
  end = course.seconds()
  expect course.keeper_at(0.0).x.is_near(0.0, 0.001) and course.judged_by(0.0) == 0
  expect course.keeper_at(end).effort == 0.0 and course.judged_by(end) == are_fooled.size
  for position in 0..are_fooled.size {
    expect course.zebra_at(position, 0.0).x == home_of(position)
    zebra = course.zebra_at(position, end)
    expect zebra.x < course.keeper_at(end).x and zebra.effort == 0.0
  }
}

test "only a zebra that's fooled follows" {
  course = Course { are_fooled: [true, false, true, false] }
  ends = List.filled_by(4, position => course.zebra_at(position, course.seconds()).x)
  expect course.keeper_at(course.seconds()).x == 3730.0
  expect ends == [3443.0, 1380.0, 3098.0, 2620.0]
}
