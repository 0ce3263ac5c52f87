import time
import tzdata

test "a name has one spelling, and fits in a path" {
  expect is_name("ann.lee+2@example.com") and is_name("a".repeat(64))
  expect not is_name(each("", "Ann", "ann ", "a/b", "..", "é", "a".repeat(65)))
}

fn week_in(zone_name: Str, moment: Str) -> Int {
  week_of(time.parse(moment) else panic("bad time"), tzdata.load(zone_name) else panic("bad zone"))
}

test "a week begins at local midnight on Monday" {
  week = week_in("UTC", "2027-03-01T00:00:00Z")
  expect week_in("UTC", "2027-02-28T23:59:59Z") == week - 1
  expect week_in("UTC", "2027-03-07T23:59:59Z") == week
  expect week_in("UTC", "2027-03-08T00:00:00Z") == week + 1
  expect week_in("Australia/Sydney", "2027-02-28T13:00:00Z") == week
  expect week_in("Australia/Sydney", "2027-02-28T12:59:59Z") == week - 1
  expect week_in("UTC", "1969-12-28T23:00:00Z") + 1 == week_in("UTC", "1969-12-29T00:00:00Z")
}

// Among these, Santiago's clocks change at midnight, and Kathmandu's are 45 minutes off the hour.
test "a week's number goes up just when the calendar's Monday changes, all through a year" {
  name = each("UTC", "Europe/Berlin", "America/Santiago", "Asia/Kathmandu", "Pacific/Kiritimati")
  time_zone = tzdata.load(name) else panic("bad zone")
  new_year = time.parse("2027-01-01T00:00:00Z") else panic("bad time")
  for quarter in 0..365 * 24 * 4 {
    moment = new_year + 15m * quarter
    is_new_week =
      time_zone.to_local(moment).date.monday() != time_zone.to_local(moment - 1ms).date.monday()
    expect week_of(moment, time_zone) - week_of(moment - 15m, time_zone)
      == if is_new_week { 1 } else { 0 }
  }
}
