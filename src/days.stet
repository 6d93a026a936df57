// A day long ago is more often a slip than a late entry. With last year's date, a recurrence would
// fall before its fix, and reset nothing.
import time { Date }

// Whether a day that someone has entered is recent, or else is the very one that they confirmed.
pub spec fn is_sure(day: Date, today: Date, confirmed_day: Date?) -> Bool {
  today.day_number() <= day.day_number() + 30 or confirmed_day == day
}
