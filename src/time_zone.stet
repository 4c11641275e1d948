// The office's time zone, which decides when each month ends.
import calls { Edit }
import tzdata
import server/backend { Now, Staff }
import ./state { State }

pub data ZoneChoice { current: Text, all: List<Text> }

export query choice(_: Staff, db: State) -> ZoneChoice {
  ZoneChoice { current: db.calendar.zone, all: tzdata.names() }
}

export mutation change(_: Staff, edit db: State, now: Now, zone: Edit<Text>) -> Text {
  chosen = zone.over(db.calendar.zone)
  db.calendar =
    db.calendar.moved_to(chosen, now) else fail calls.invalid("There's no such time zone.")
  chosen
}
