import ./pour { sample_pour }

fn at_age(age: Int, test: Int = 0) -> Crushing {
  Crushing { test, age, load: 800, entered_by: "tom" }
}

test "a cube is crushed once, and a test takes no more cubes than it's for" {
  var sample = sample_pour(8)
  crush(edit sample, 3, at_age(7), 7)
  expect crush(edit sample, 3, at_age(28, test: each(0, 1)), 28) fails e
    and e.message == "Cube 3 has already been crushed."
  crush(edit sample, 8, at_age(7), 7)
  expect crush(edit sample, 1, at_age(7), 7) fails e
    and e.message == "All of that test's cubes have been crushed."
  expect sample.in_tank() == 6 and sample.spare() == 3
}

test "a cube is crushed on its test's day or later, but not in the future" {
  var sample = sample_pour(8)
  expect crush(edit sample, 1, at_age(6), 6) fails e and e.message == "That test isn't due yet."
  expect crush(edit sample, 1, at_age(6), 9) fails e and e.message == "The test wasn't due by then."
  expect crush(edit sample, 1, at_age(10), 9) fails e and e.message == "That day hasn't come yet."
  crush(edit sample, 1, at_age(8), 9)
}

test "nothing is crushed for a canceled test, or if there's no such cube or test" {
  var sample = sample_pour(8)
  expect crush(edit sample, each(Int.min_value(), 0, 9), at_age(7), 7) fails e
    and e.kind is :not_found
  expect crush(edit sample, 1, at_age(7, test: 2), 7) fails e and e.kind is :not_found
  booking.cancel(edit sample, 0, "Not needed")
  expect crush(edit sample, 1, at_age(7), 7) fails e and e.message.contains("has been canceled")
}
