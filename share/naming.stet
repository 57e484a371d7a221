// What a table calls its players.

// account.stet keeps anyone from joining as "You".
pub fn name_or_you(name: Str, is_reader: Bool) -> Text {
  if is_reader { "You" } else { name }
}
