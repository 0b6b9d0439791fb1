// The kitchen's calendar. Its day ends at its own midnight, wherever the server and the phones are.
import time { Date }
import tzdata
import server/backend { Now, User }
import ./state { State }

pub fn today(db: State, now: Moment) -> Date {
  tzdata.load(db.time_zone else "UTC")?.to_local(now).date else time.date(now)
}

pub data Calendar { today: Date, time_zone: Text? }

export query calendar(_user: User, now: Now, db: State) -> Calendar {
  Calendar { today: today(db, now), time_zone: db.time_zone }
}
