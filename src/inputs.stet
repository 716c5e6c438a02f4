// Types that several routes read from a request.
import time { Date }
import server/owned

pub type Name = Text where 1 <= it.char_count() <= 100

// It has one spelling, so that a space or a lower-case letter can't make one sample, load or farm
// into two.
pub type Reference = Text
  where 1 <= it.size <= 100
      and it.bytes.all(byte => byte is 'A'..='Z' | '0'..='9' | '-' | '/' | '.' | '_'),
    "must be 1 to 100 capital letters, digits or -/._"

// A history is worked out a day at a time, so a mistyped year such as 0227 or 9027 is refused.
pub type DairyDate = Date where 2000 <= it.year <= 2099, "must be in the years 2000 to 2099"

// Reads a list's `after` and `limit` from the query string.
pub type Paging = owned.Wanted<500>
