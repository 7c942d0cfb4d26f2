import ./pour
import ./helpers/samples { sample_pour }

fn ask(edit booked: Pour, age: Int, cubes: CubeCount, age_today: Int = 1) {
  grant_early(
    edit booked,
    age,
    cubes,
    none,
    Request { engineer_id: "ann", purpose: "Strike" },
    age_today,
  )
}

test "early tests can take every spare, and not one cube more" {
  var booked = sample_pour(8)
  ask(edit booked, 2, 2)
  expect ask(edit booked, 3, 2) fails e
    and e.message == "This pour has only 1 spare cube now. The rest are held for other tests."
  ask(edit booked, 3, 1)
  expect ask(edit booked, 4, 1) fails e
    and e.message.starts_with("This pour has no spare cubes now.")
}

test "a required test that's overdue still holds its cubes" {
  var booked = sample_pour(5)
  expect ask(edit booked, 10, 1, age_today: 10) fails e and e.field == "cubes"
}

test "an early test is from today, after the day of casting, and before the last required test" {
  var booked = sample_pour(12)
  expect ask(edit booked, 2, 1, age_today: 3) fails e and e.message == "That day has passed."
  expect ask(edit booked, 0, 1, age_today: 0) fails e and e.field == "day"
  expect ask(edit booked, each(28, 3_000_000), 1) fails e and e.field == "day"
  ask(edit booked, 3, 1, age_today: 3)
  ask(edit booked, 27, 1)
  cancel(edit booked, 1, "The pier was demolished")
  expect ask(edit booked, 10, 1) fails e and e.field == "day"
}

test "canceling a test frees its cubes, once" {
  var booked = sample_pour(8)
  ask(edit booked, 3, 3)
  cancel(edit booked, 2, "Not needed")
  expect booked.spare() == 3
  expect cancel(edit booked, 2, "Again") fails e
    and e.message == "That test has been canceled: Not needed"
  expect cancel(edit booked, each(-1, 3), "No such test") fails e and e.kind is :not_found
}
