// The site's calendar. A test is due on the same day for everyone, wherever the server or they are.
import calls
import time
import tzdata
import server/backend { Now, Tx, User }
import ./access
import ./state { State }

pub fn today(db: State, now: Moment) -> time.Date {
  name = db.time_zone else return time.date(now)
  site_zone = tzdata.load(name) else panic("the zone was found when it was set")
  site_zone.to_local(now).date
}

// `time_zone` is none until the chief has set it.
pub data SiteDay { today: time.Date, time_zone: Text? }

export query current(_: User, db: State, now: Now) -> SiteDay {
  SiteDay { today: today(db, now), time_zone: db.time_zone }
}

export query time_zones(_: User) -> List<Text> { tzdata.names() }

export mutation set_time_zone(edit db: State, edit tx: Tx, name: Text) {
  access.permit(tx.role, :set_time_zone)
  if tzdata.load(name) is none {
    fail calls.invalid("Choose a time zone from the list.", field: "name")
  }

  db.time_zone = name
}
