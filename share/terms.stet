// What a manager decides for a season.
import time { Date }
import ./pricing { Pricing }

// Guests can come from `opens` to `closes`, including both. `time_zone` is a name such as
// America/Chicago.
pub data Terms { opens: Date, closes: Date, time_zone: Text, pricing: Pricing }
  where opens <= closes, "The season can't end before it starts.",
    time.days_between(opens, closes) < 366, "A season can last for up to a year."

pub fn Terms.includes(self, date: Date) -> Bool { @opens <= date <= @closes }
