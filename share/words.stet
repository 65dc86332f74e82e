// The kinds of text that people type. A form shows the message that follows each `where`.

pub type Name = Text
  where not it.is_blank() and it.char_count() <= 100, "Enter 1 to 100 characters."

pub type ShortText = Text where it.char_count() <= 200, "Keep this to 200 characters."
pub type LongText = Text where it.char_count() <= 4_000, "Keep this to 4,000 characters."

pub type Reason = Text
  where not it.is_blank() and it.char_count() <= 4_000, "Give a reason, in up to 4,000 characters."
