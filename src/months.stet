// The month that a ranking or a diagram is about.
import calls
import time { YearMonth }
import ./state { State }

// `previous` is none once there are no older notes, and `next` is none for the current month.
pub data Period { month: YearMonth, previous: YearMonth?, next: YearMonth? }

pub fn check_has_begun(db: State, month: YearMonth, now: Moment) {
  if db.calendar.stage_of(month, now) is :to_come {
    fail calls.not_found("That month hasn't begun.")
  }
}

// If no month is `asked` for, this gives the current one. `has_older` says whether the screen has
// anything to show from before a month.
pub fn period(
  db: State,
  now: Moment,
  asked: YearMonth?,
  has_older: fn(YearMonth) -> Bool,
) -> Period {
  claim succeeds == (asked is not some(wanted) or wanted <= db.calendar.month_at(now))
  claim if succeeds { result.month == (asked else db.calendar.month_at(now)) }

  current = db.calendar.month_at(now)
  month = asked else current
  check_has_begun(db, month, now)
  Period {
    month,
    previous: if has_older(month) { month.plus_months(-1) } else { none },
    next: if month != current { month.plus_months(1) } else { none },
  }
}
