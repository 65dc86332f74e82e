// A line as the words around its isolates read, with "[]" for each isolate. This follows Unicode's
// rules for where one ends (UAX 9, BD9 and P1), so one that's left open swallows its paragraph.
pub fn reading(line: Str) -> Text {
  var read_out = "", depth = 0
  for c in line.chars {
    match c {
      '\n' | '\r' | '\u{1C}'..='\u{1E}' | '\u{85}' | '\u{2029}' => {
        depth = 0
        read_out.push_char(c)
      }
      '\u{2066}' | '\u{2067}' | '\u{2068}' => {
        if depth == 0 { read_out.add("[]") }
        depth += 1
      }
      '\u{2069}' if depth > 0 => depth -= 1
      else => if depth == 0 { read_out.push_char(c) }
    }
  }

  read_out
}
