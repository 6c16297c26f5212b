// Phrases that the page and the server's refusals both use.
import time { Date }

pub fn points(count: Int) -> Text { count.with_noun("point", "points") }
pub fn guests(count: Int) -> Text { count.with_noun("guest", "guests") }
pub fn places(count: Int) -> Text { count.with_noun("place", "places") }

// Follows the points that are left, and is empty if none are set aside.
pub fn with_set_aside(count: Int) -> Text {
  if count == 0 { "" } else { ", with {count} set aside" }
}

const weekdays: [Str; 7] = [
  "Monday", "Tuesday", "Wednesday", "Thursday", "Friday", "Saturday", "Sunday",
]

// As in "Saturday, June 5".
pub fn day(date: Date) -> Text {
  "{weekdays[date.weekday() - 1]}, {time.month_names[date.month - 1]} {date.day}"
}
