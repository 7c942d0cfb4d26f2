import ./helpers/samples { early_test, sample_pour }

test "a spare is a cube in the tank that no test is waiting for" {
  var sample = sample_pour(12)
  sample.tests.push(early_test(3, 1))
  sample.tests.push(Test { ..early_test(4, 4), cancel_reason: "Not needed" })
  sample.cubes[0] = :written_off("Dropped")
  sample.cubes[1] = :crushed(Crushing { test: 0, age: 7, load: 800, entered_by: "tom" })
  sample.tests[0].crushed = 1

  expect (sample.in_tank(), sample.held_for_required(), sample.held_for_early()) == (10, 4, 1)
  expect sample.spare() == 5
}

test "a pour stays open while it has a cube in the tank or a test that's waiting" {
  var sample = sample_pour(5)
  for edit test in sample.tests { test.cancel_reason = "Demolished" }
  expect sample.is_open()
  sample.cubes.fill(:written_off("Thrown away"))
  expect not sample.is_open()
  sample.tests[1].cancel_reason = none
  expect sample.is_open() and sample.spare() == -3
}
