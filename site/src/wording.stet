// Words that several screens use.
import ../../share/rope { Outcome }

// Joins names as a sentence would, as in "Ann, Bo and Cy".
pub fn list_of(names: [Text]) -> Text {
  last = names.last() else return ""
  if names.size == 1 { last } else { "{names[..names.size - 1].join(", ")} and {last}" }
}

expect list_of(["Ann"]) == "Ann"
expect list_of(["Ann", "Bo", "Cy"]) == "Ann, Bo and Cy"

pub fn chips_text(count: Int) -> Text { count.with_noun("chip", "chips") }

pub table outcome_text(outcome: Outcome) -> Str {
  :knot  => "a knot"
  :clean => "a clean rope"
}

pub fn signed(gain: Int) -> Text {
  if gain == 0 { return "0" }
  if gain < 0 { "−{gain.abs()}" } else { "+{gain}" }
}
