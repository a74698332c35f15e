// The storeroom's calendar. Everyone books by its days, wherever their own device is.
import calls
import time
import tzdata
import server/backend { Now, Staff, Tx, User }
import ./state { State }

pub data Calendar { today: time.Date, zone: Text }

pub fn today(db: State, now: Moment) -> time.Date { date_in(db.zone, now) }

fn date_in(zone: Str, now: Moment) -> time.Date {
  tzdata.load(zone)?.to_local(now).date else time.date(now)
}

export query calendar(_: User, now: Now, db: State) -> Calendar {
  Calendar { today: today(db, now), zone: db.zone }
}

export mutation set_zone(_: Staff, edit db: State, edit tx: Tx, zone: Text) {
  if tzdata.load(zone) is none { fail calls.invalid("That isn't the name of a time zone.") }

  // A booking that has lapsed would hold its pieces again, though they may have been booked since.
  if date_in(zone, tx.now) < today(db, tx.now) and db.bookings.count_by(it => it.open, true) > 0 {
    fail calls.invalid(
      "That would take today's date back while there are open bookings. Try again when both zones have the same date."
    )
  }

  db.zone = zone
}
