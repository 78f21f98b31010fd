// When a task is close to its deadline. Due dates are days in Lahore.
import time { Date }

const lahore_offset = 5h  // Pakistan doesn't change its clocks.
const close_days = 3

pub fn today(now: Moment) -> Date { time.date(now + lahore_offset) }

// An overdue task is close too.
pub fn is_close(due: Date, today_in_lahore: Date) -> Bool {
  claim result == (due.day_number() <= today_in_lahore.day_number() + 3)

  time.days_between(today_in_lahore, due) <= close_days
}
