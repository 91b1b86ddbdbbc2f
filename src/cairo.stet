// The library's calendar.
import time
import tzdata

const cairo = tzdata.load("Africa/Cairo") else panic("Stet comes with this zone")

pub fn date_at(moment: Moment) -> time.Date { cairo.to_local(moment).date }

test "the day turns at Cairo's midnight, in winter and in summer" {
  (instant, day) = each(
    ("2027-01-08T21:59:59Z", "2027-01-08"),
    ("2027-01-08T22:00:00Z", "2027-01-09"),
    ("2027-07-08T20:59:59Z", "2027-07-08"),
    ("2027-07-08T21:00:00Z", "2027-07-09"),
  )
  expect "{date_at(time.parse(instant) else never)}" == day
}
