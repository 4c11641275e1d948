// Stepping from one month to the next.
import icons { Icon }
import locale
import time { YearMonth }
import ../../src/months { Period }

pub fn month_title(month: YearMonth) -> Text { "{locale.month_name(month.month)} {month.year}" }

pub view MonthPicker(period: Period, on.pick: YearMonth?) {
  <div class="month-picker">
    <button
      class="icon"
      aria-label="Previous month"
      disabled={period.previous is none}
      on.click={on.pick(period.previous)}
    >
      <Icon name={icons.chevron_left}/>
    </button>
    <p role="status">
      <b>{month_title(period.month)}</b>
      <small class="muted">
        if period.next is none { "So far" } else { "Final" }
      </small>
    </p>
    <button
      class="icon"
      aria-label="Next month"
      disabled={period.next is none}
      on.click={on.pick(period.next)}
    >
      <Icon name={icons.chevron_right}/>
    </button>
  </div>
}
