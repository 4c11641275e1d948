// Which day and month it is in the office.
import time { YearMonth }
import tzdata

// `moved_at` is when the zone was last changed, and `earliest` is the month that it was then.
// Without those, a move westward on the first of a month would reopen the month before.
pub data Calendar {
  zone: Text = "UTC",
  earliest: YearMonth = YearMonth { year: 1970, month: 1 },
  moved_at: Moment = Moment.epoch(),
}

pub fn Calendar.month_at(self, now: Moment) -> YearMonth {
  // From the move on, whatever the zone says, the months before `earliest` stay finished.
  claim if now >= @moved_at { result >= @earliest }

  zone = tzdata.load(@zone) else panic("only a known zone is saved")
  month = zone.to_local(now).date.year_month()
  if now >= @moved_at and @earliest.months_until(month) < 0 { @earliest } else { month }
}

pub type Stage = finished | current | to_come

pub fn Calendar.stage_of(self, month: YearMonth, now: Moment) -> Stage {
  current = @month_at(now)
  if month < current { :finished } else if month == current { :current } else { :to_come }
}

pub fn Calendar.date_at(self, at: Moment) -> time.Date {
  zone = tzdata.load(@zone) else panic("only a known zone is saved")
  zone.to_local(at).date
}

// Returns none if there's no such zone.
pub fn Calendar.moved_to(self, zone: Str, now: Moment) -> Calendar? {
  claim (result is none) == (tzdata.load(zone) is none)
  claim if result is some(moved) {
    moved.zone == zone and every later: Moment {
      if later >= now { moved.month_at(later) >= @month_at(now) }
    }
  }

  // If `now` came from a fast clock that's then put right, the office is in its true month.
  claim if result is some(moved) and tzdata.load(zone) is some(loaded) {
    every earlier: Moment {
      if earlier < now {
        moved.month_at(earlier) == loaded.to_local(earlier).date.year_month()
      }
    }
  }

  if tzdata.load(zone) is none { return none }
  Calendar { zone, earliest: @month_at(now), moved_at: now }
}
