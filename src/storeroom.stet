// The storeroom's calendar. Everyone books by its days, wherever their own device is.
import calls
import time
import tzdata
import server/backend { Now, Staff, User }
import ./state { State }

pub data Calendar { today: time.Date, zone: Text }

pub fn today(db: State, now: Moment) -> time.Date {
  tzdata.load(db.zone)?.to_local(now).date else time.date(now)
}

export query calendar(_: User, now: Now, db: State) -> Calendar {
  Calendar { today: today(db, now), zone: db.zone }
}

export mutation set_zone(_: Staff, edit db: State, zone: Text) {
  if tzdata.load(zone) is none { fail calls.invalid("That isn't the name of a time zone.") }
  db.zone = zone
}
