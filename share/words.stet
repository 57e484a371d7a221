// What people type. A form shows the message that follows each `where`.

pub type UserName = Text
  where not it.is_blank() and it.char_count() <= 16, "Choose a name of up to 16 characters."

pub type Words = Text where it.char_count() <= 80, "Keep it to 80 characters."

pub type Message = Text
  where not it.is_blank() and it.char_count() <= 200, "Say something, in up to 200 characters."
