// Words that several screens use.

// Joins names as a sentence would, as in "Ann, Bo and Cy".
pub fn list_of(names: [Text]) -> Text {
  last = names.last() else return ""
  if names.size == 1 { last } else { "{names[..names.size - 1].join(", ")} and {last}" }
}

expect list_of(["Ann"]) == "Ann"
expect list_of(["Ann", "Bo", "Cy"]) == "Ann, Bo and Cy"
