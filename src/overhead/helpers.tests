import time { Date }
import ./money { Percent }
import ./rates { Rate }

pub fn day(text: Str) -> Date { Date.read(text) else panic("a test's date is valid") }

// A rate for the activity "research". If `through` is empty, it has no end.
pub fn research(from: Str, through: Str, percent: Percent) -> Rate {
  Rate {
    activity: "research",
    from: day(from),
    through: if through.is_empty() { none } else { day(through) },
    percent,
  }
}
