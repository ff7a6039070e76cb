// How old people are.
import time

// Someone born on February 29 has their birthday on March 1 in other years.
pub fn years(born: time.Date, now: Moment) -> Int {
  // With dates written as numbers such as 20270301, a year is 10,000.
  claim result == (as_number(date_everywhere(now)) - as_number(born)).floor_div(10_000)

  today = date_everywhere(now)
  had_birthday = today.month > born.month or (today.month == born.month and today.day >= born.day)
  Int(today.year) - Int(born.year) - (if had_birthday { 0 } else { 1 })
}

pub fn is_adult(born: time.Date, now: Moment) -> Bool {
  claim result == (as_number(date_everywhere(now)) - as_number(born) >= 180_000)

  years(born, now) >= 18
}

spec fn as_number(date: time.Date) -> Int { date.year * 10_000 + date.month * 100 + date.day }

// The server doesn't know anyone's time zone. It goes by the last one, so nobody turns 18 early.
// birthdays.stet relies on the hour at which this changes.
fn date_everywhere(now: Moment) -> time.Date { time.date(now - 12h) }
