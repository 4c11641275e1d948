// The month that a ranking or a diagram is about.
import calls
import time { YearMonth }
import ./state { State, Viewer }

// `previous` is none once there are no older notes, and `next` is none for the current month.
pub data Period { month: YearMonth, previous: YearMonth?, next: YearMonth? }

// If no month is `asked` for, this gives the current one. `with_left_out` is for a screen that has
// something to say of a month whose notes are all left out, and so has to be able to step to it.
pub fn period(
  db: State,
  viewer: Viewer,
  now: Moment,
  asked: YearMonth?,
  with_left_out: Bool = false,
) -> Period {
  claim succeeds == (asked is not some(wanted) or wanted <= db.calendar.month_at(now))
  claim if succeeds { result.month == (asked else db.calendar.month_at(now)) }

  current = db.calendar.month_at(now)
  month = asked else current
  if month.months_until(current) < 0 { fail calls.not_found("That month hasn't begun.") }

  Period {
    month,
    previous: if db.has_notes_before(viewer, month, with_left_out) {
      month.plus_months(-1)
    } else {
      none
    },
    next: if month != current { month.plus_months(1) } else { none },
  }
}
