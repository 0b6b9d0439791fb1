// The kitchen's calendar. Its day ends at its own midnight, wherever the server and the phones are.
import time { Date }
import tzdata
import ./state { State }

pub fn today(db: State, now: Moment) -> Date {
  tzdata.load(db.time_zone else "UTC")?.to_local(now).date else time.date(now)
}
