// The week that a list is for, and the weeks that it's compared with.
import time

// Monday to Sunday, by the dates that the readings were stamped with.
pub data Week { monday: time.Date }

pub fn Week.of(date: time.Date) -> Week {
  claim result.has(date)

  Week { monday: date.monday() }
}

pub fn Week.has(self, date: time.Date) -> Bool {
  spec days_in = date.day_number() - @monday.day_number()
  claim if result { 0 <= days_in < 7 }
  claim if @monday.weekday() == 1 and 0 <= days_in < 7 { result }

  date.monday() == @monday
}

pub fn Week.ends_before(self, date: time.Date) -> Bool { time.days_between(@monday, date) >= 7 }
