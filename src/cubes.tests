import ./pour
import ./helpers/samples { early_test, sample_pour }

fn at_age(age: Int, test: Int = 0) -> Crushing {
  Crushing { test, age, load: 800, entered_by: "tom" }
}

test "a cube is crushed once, and a test takes no more cubes than it's for" {
  var sample = sample_pour(8)
  crush(edit sample, 3, at_age(7), 7)
  expect crush(edit sample, 3, at_age(28, test: each(0, 1)), 28) fails e
    and e.message == "Cube 3 has already been crushed."
  crush(edit sample, 8, at_age(7), 7)
  expect crush(edit sample, 1, at_age(7), 7) fails e
    and e.message == "All of that test's cubes have been crushed."
  expect sample.in_tank() == 6 and sample.spare() == 3
}

test "a cube is crushed on its test's day or later, but not in the future" {
  var sample = sample_pour(8)
  expect crush(edit sample, 1, at_age(6), 6) fails e and e.message == "That test isn't due yet."
  expect crush(edit sample, 1, at_age(6), 9) fails e and e.message == "The test wasn't due by then."
  expect crush(edit sample, 1, at_age(10), 9) fails e and e.message == "That day hasn't come yet."
  crush(edit sample, 1, at_age(8), 9)
}

test "nothing is crushed for a canceled test, or if there's no such cube or test" {
  var sample = sample_pour(8)
  expect crush(edit sample, each(Int.min_value(), 0, 9), at_age(7), 7) fails e
    and e.kind is :not_found
  expect crush(edit sample, 1, at_age(7, test: 2), 7) fails e and e.kind is :not_found
  booking.cancel(edit sample, 0, "Not needed")
  expect crush(edit sample, 1, at_age(7), 7) fails e and e.message.contains("has been canceled")
}

// The required tests take five of the eleven cubes, and one is spare. The newest early test has
// been canceled already, and the oldest is for the latest day.
test "a loss withdraws early tests in the reverse of the order that they were asked for" {
  var sample = sample_pour(11)
  sample.tests.extend([early_test(6, 2), early_test(2, 1), early_test(4, 2), early_test(3, 1)])
  booking.cancel(edit sample, 5, "Not needed")
  (lost, kept) = each((1, [2, 3, 4]), (2, [2, 3]), (3, [2, 3]), (4, [2]), (5, List<Int>()))

  write_off(edit sample, List.filled_by(lost, i => i + 1), "Dropped")
  expect [0, 1, 2, 3, 4, 5].filter(index => sample.tests[index].is_in_force()) == [0, 1] + kept
  expect sample.tests[5].cancel_reason == "Not needed"
}

test "a cube isn't written off twice in one go" {
  var sample = sample_pour(8)
  expect write_off(edit sample, [3, 4, 3], "Dropped") fails e
    and e.message == "Cube 3 has been written off."
}

// ## Any run of events

type Small = Int where 0 <= it <= 3

type Event =
  | ask(days_ahead: Small, more_cubes: Small)
  | cancel_early(which: Small)
  | crush_one(test: Small)
  | lose_a_cube
  | pass(days: Small)

// This plays the lab's whole month, without looking at how spares are counted.
test "whatever is asked for, the required tests only go short of the cubes that were lost" (
  events: List<Event>,
) {
  var sample = sample_pour(9), age = 1, lost = 0
  for event in events {
    play_event(edit sample, edit age, event) catch _ { continue }
    if event is :lose_a_cube { lost += 1 }
  }

  // The early tests go first, so they'd be the ones to find cubes if there were too few.
  for index in reverse 0..sample.tests.size {
    while sample.tests[index].to_crush() > 0 and sample.in_tank() > 0 {
      crush(edit sample, first_curing(sample), at_age(age + 28, test: index), age + 28)
    }
  }

  missed = 5 - sample.tests[0].crushed - sample.tests[1].crushed
  expect missed <= lost
  expect sample.tests[2..].all(test => test.to_crush() == 0)
  if sample.tests.size == 2 { expect missed == max(0, lost - 4) }
}

fn play_event(edit sample: Pour, edit age: Int, event: Event) {
  match event {
    :ask(days_ahead, more_cubes) => {
      request = pour.Request { engineer_id: "ann", purpose: "Strike the forms" }
      booking.grant_early(edit sample, age + days_ahead, 1 + more_cubes, none, request, age)
    }
    :cancel_early(which) => booking.cancel(edit sample, 2 + which, "Not needed")
    :crush_one(test) => crush(edit sample, first_curing(sample), at_age(age, test: test), age)
    :lose_a_cube => write_off(edit sample, [first_curing(sample)], "Dropped")
    :pass(days) => age += days
  }
}

// This is 0 if the tank is empty.
fn first_curing(sample: Pour) -> Int { (sample.cubes.find(:curing) else -1) + 1 }
