// Tests from across the pours, as each person's list of what's coming.
import time
import server/backend { Now, User }
import ../share/shown_pour { PourSummary, ShownTest }
import ./shown { Viewer }
import ./state { State }

pub data Item { pour: PourSummary, test: ShownTest }

pub data Day { key date: time.Date, cubes: Int, pours: List<Int> }

// `today` has the tests that are due or overdue, oldest first. Those that were finished today stay
// in their places, so that nothing moves under a technician's hand.
pub data Bench { date: time.Date, today: List<Item>, week: List<Day> }

export query bench(user: User, db: State, now: Now) -> Bench {
  viewer = Viewer(db, user, now)
  open = db.pours.all_with_key(it => it.is_open, true).keys()
  crushed = db.pours.all_with_key(it => it.crushed_on, viewer.today).keys()
  all = items(db, viewer, open + crushed.filter(number => not open.has(number)))

  week = List.filled_by(7, i => day_ahead(all, viewer.today.plus_days(i + 1) else never))
  Bench { date: viewer.today, today: all.filter(item => is_for(viewer.today, item.test)), week }
}

fn is_for(today: time.Date, test: ShownTest) -> Bool {
  test.status is :due | :overdue(_) or test.results.any(it => it.day == today)
}

fn day_ahead(all: [Item], date: time.Date) -> Day {
  due = all.filter(item => item.test.due == date and item.test.to_crush > 0)
  var pours = List<Int>()
  for item in due {
    if not pours.has(item.pour.number) { pours.push(item.pour.number) }
  }

  Day { date, cubes: due.sum(item => item.test.to_crush), pours }
}

const recent_days = 7

// The user's early tests that are waiting, or that were due or crushed in the last week. That
// includes canceled ones, so that they find out if one has been withdrawn.
export query my_early_tests(user: User, db: State, now: Now) -> List<Item> {
  numbers = db.pours.all_with_key(it => it.asked_by, user.id).keys()
  viewer = Viewer(db, user, now)
  items(db, viewer, numbers).filter(item => {
    last_day = item.test.results.max_by(it => it.age)?.day else item.test.due
    item.test.request?.is_mine == true
      and (item.test.to_crush > 0 or time.days_between(last_day, viewer.today) <= recent_days)
  })
}

// All the tests of these pours, in the order that they're due.
fn items(db: State, viewer: Viewer, numbers: [Int]) -> List<Item> {
  var found = List<Item>()
  for (number, saved) in db.pours.get_all(numbers) {
    pour = viewer.show(db, number, saved)
    summary = pour.summary()
    for test in pour.tests { found.push(Item { pour: summary, test }) }
  }

  found.sorted_by(item => (item.test.due, item.pour.number))
}
