// Phrases that the page and the server's refusals both use.
import time { Date }

pub fn points(count: Int) -> Text { count.with_noun("point", "points") }
pub fn guests(count: Int) -> Text { count.with_noun("guest", "guests") }
pub fn places(count: Int) -> Text { count.with_noun("place", "places") }
pub fn parties(count: Int) -> Text { count.with_noun("party", "parties") }

// As in "2nd".
pub fn ordinal(number: Int) -> Text {
  suffix = match (number % 100, number % 10) {
    (11..=13, _) => "th"
    (_, 1) => "st"
    (_, 2) => "nd"
    (_, 3) => "rd"
    else => "th"
  }

  "{number}{suffix}"
}

expect [1, 2, 3, 4, 11, 12, 13, 21, 102, 111].map(ordinal).join(" ")
  == "1st 2nd 3rd 4th 11th 12th 13th 21st 102nd 111th"

// Follows the points that are left, and is empty if none are set aside.
pub fn with_set_aside(count: Int) -> Text {
  if count == 0 { "" } else { ", with {count} set aside" }
}

pub fn too_few_to_move(cost: Int, returned: Int, left: Int, set_aside: Int) -> Text {
  "That would cost {points(cost)}, but only {returned} would come back, and your household has {left} left{with_set_aside(set_aside)}."
}

const weekdays: [Str; 7] = [
  "Monday", "Tuesday", "Wednesday", "Thursday", "Friday", "Saturday", "Sunday",
]

// As in "Saturday, June 5".
pub fn day(date: Date) -> Text {
  "{weekdays[date.weekday() - 1]}, {time.month_names[date.month - 1]} {date.day}"
}
