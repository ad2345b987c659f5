// A month's labels, as they're printed and as they're filed.
import time

// "Frozen on" is today's date until one is saved. A blank one is printed as a line to write on.
pub type FrozenOn = unsaved | blank | day(time.Date)

pub fn FrozenOn.of(date: time.Date?) -> FrozenOn {
  if date is some(day) { :day(day) } else { :blank }
}

pub fn FrozenOn.date(self, today: time.Date?) -> time.Date? {
  match self {
    :unsaved => today
    :blank => none
    :day(day) => day
  }
}
