// A day long ago is more often a slip than a late entry. With last year's date, a recurrence would
// fall before its fix, and reset nothing.
import calls
import time { Date }
import ../share/old_days { unconfirmed_day }

const most_days_ago = 30

// The refusal says how long ago the day was, and the page shows that as it asks.
pub fn check_sure(day: Date, today: Date, confirmed_day: Date?) {
  claim succeeds == is_sure(day, today, confirmed_day)

  days_ago = Int(today.day_number()) - day.day_number()
  if days_ago > most_days_ago and confirmed_day != day {
    fail calls.invalid("That day was {days_ago.with_commas()} days ago.").with_code(unconfirmed_day)
  }
}

// Whether a day that someone has entered is recent, or else is the very one that they confirmed.
pub spec fn is_sure(day: Date, today: Date, confirmed_day: Date?) -> Bool {
  today.day_number() <= day.day_number() + 30 or confirmed_day == day
}
