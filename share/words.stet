// The kinds of text that people type. A form shows the message that follows each `where`.

pub type Name = Text
  where not it.is_blank() and it.char_count() <= 100, "Enter 1 to 100 characters."

pub type ShortText = Text where it.char_count() <= 200, "Keep this to 200 characters."
pub type LongText = Text where it.char_count() <= 4_000, "Keep this to 4,000 characters."

pub type Reason = Text
  where not it.is_blank() and it.char_count() <= 4_000, "Give a reason, in up to 4,000 characters."

// ## Showing it

const open_isolate = "\u{2068}"
const close_isolate = "\u{2069}"

// Use this for anything that a person typed, if it goes beside other words or figures. Without it,
// right-to-left text, or an invisible mark such as U+202E, would reorder them. A <bdi> wouldn't do,
// since the text can close that itself, and a toast, a refusal or a mail has no tags.
pub fn isolated(typed: Str) -> Text {
  if not typed.chars.any(can_reorder) { return typed }
  var shown = "", depth = 0
  for c in typed.chars {
    // The end of a paragraph ends an isolate, so each paragraph has its own.
    if c is '\n' | '\r' | '\u{1C}'..='\u{1E}' | '\u{85}' | '\u{2029}' {
      shown.add(close_isolate.repeat(depth))
      depth = 0
    } else {
      if depth == 0 {
        shown.add(open_isolate)
        depth = 1
      }

      // The text may have isolates of its own, but can't close this one.
      if c is '\u{2066}'..='\u{2068}' { depth += 1 }
      if c is '\u{2069}' {
        if depth == 1 { continue }
        depth -= 1
      }
    }

    shown.push_char(c)
  }

  shown + close_isolate.repeat(depth)
}

// Unicode's blocks for right-to-left scripts, and its marks that set a direction.
fn can_reorder(c: Char) -> Bool {
  c is '\u{590}'..='\u{8FF}' | '\u{FB1D}'..='\u{FDFF}' | '\u{FE70}'..='\u{FEFE}'
    or c is '\u{10800}'..='\u{10FFF}' | '\u{1E800}'..='\u{1EFFF}'
    or c is '\u{200F}' | '\u{202A}'..='\u{202E}' | '\u{2066}'..='\u{2069}'
}
