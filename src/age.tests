fn years_at(born: Str, now: Str) -> Int {
  years(time.Date.parse(born) else panic("not a date"), time.parse(now) else panic("not a time"))
}

test "a birthday counts once it has begun in every time zone" {
  expect years_at("2009-06-15", "2027-06-15T11:59:59Z") == 17
  expect years_at("2009-06-15", "2027-06-15T12:00:00Z") == 18
  expect years_at("2009-06-15", "2027-05-20T12:00:00Z") == 17
  expect years_at("2009-06-15", "2027-07-01T12:00:00Z") == 18
}

test "someone born on a leap day turns 18 on March 1" {
  expect years_at("2008-02-29", "2026-02-28T23:00:00Z") == 17
  expect years_at("2008-02-29", "2026-03-01T12:00:00Z") == 18
}
