// The dairy's days run from midnight to midnight in Ireland, wherever the server is.
import time { Date }
import tzdata
import zone { Zone }

const ireland: Zone = tzdata.load("Europe/Dublin") else panic("tzdata has Dublin")

pub fn date_of(moment: Moment) -> Date { ireland.to_local(moment).date }

pub fn today() -> Date { date_of(Clock.now()) }

test "a summer day starts an hour before it does in UTC" {
  expect time.parse("2027-06-30T22:59:59Z").map(date_of) == Date.of(2027, 6, 30)
  expect time.parse("2027-06-30T23:00:00Z").map(date_of) == Date.of(2027, 7, 1)
  expect time.parse("2027-12-31T23:59:59Z").map(date_of) == Date.of(2027, 12, 31)
}
