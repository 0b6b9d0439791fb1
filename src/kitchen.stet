// The kitchen's calendar. Its day ends at its own midnight, wherever the server and the phones are.
import calls
import text_search
import time { Date }
import tzdata
import unicode
import server/backend { Now, Staff, User }
import ./state { State }

pub fn today(db: State, now: Moment) -> Date {
  tzdata.load(db.time_zone else "UTC")?.to_local(now).date else time.date(now)
}

pub data Calendar { today: Date, time_zone: Text? }

export query calendar(_user: User, now: Now, db: State) -> Calendar {
  Calendar { today: today(db, now), time_zone: db.time_zone }
}

// The first few zones whose names have what was typed.
export query find_time_zones(_chef: Staff, search: Text) -> List<Text> {
  wanted = unicode.words(search).join("_")
  var found = tzdata.names().filter(name => text_search.contains(name, wanted))
  found.truncate(12)
  found
}

export mutation set_time_zone(_chef: Staff, edit db: State, name: Text) {
  if tzdata.load(name) is none { fail calls.invalid("That isn't a time zone.", field: "name") }
  db.time_zone = name
}
