// A line as the words around its isolates read, with "[]" for each isolate. This follows Unicode's
// rules for where one ends (UAX 9, BD9 and P1), so one that's left open swallows its paragraph.
pub fn reading(line: Str) -> Text {
  var read_out = "", depth = 0
  for c in line.chars {
    match c {
      '\n' | '\r' | '\u{1C}'..='\u{1E}' | '\u{85}' | '\u{2029}' => {
        depth = 0
        read_out.push_char(c)
      }
      '\u{2066}' | '\u{2067}' | '\u{2068}' => {
        if depth == 0 { read_out.add("[]") }
        depth += 1
      }
      '\u{2069}' if depth > 0 => depth -= 1
      else => if depth == 0 { read_out.push_char(c) }
    }
  }

  read_out
}

// Characters of each kind that Unicode's ordering treats differently.
table Piece   | text: Str {
  latin       | "a"
  digit       | "1"
  space       | " "
  bracket     | "("
  hebrew      | "א"
  arabic      | "س"
  arabic_one  | "\u{661}"
  ligature    | "\u{FEFB}"
  adlam       | "\u{1E900}"
  mark        | "\u{200F}"
  embedding   | "\u{202B}"
  override    | "\u{202E}"
  pop         | "\u{202C}"
  isolate     | "\u{2067}"
  end_isolate | "\u{2069}"
  new_line    | "\n"
  paragraph   | "\u{2029}"
}

fn without(text: Str, unwanted: [Str]) -> Text {
  var left = Text(text)
  for it in unwanted { left = left.replace(it, "") }
  left
}

test "whatever is typed is all shown, and none of it gets out among the words beside it" (
  pieces: List<Piece>,
) {
  typed = pieces.map(it => Text(it.text)).join("")
  if pieces.all(it => it is :latin | :digit | :space | :bracket | :new_line | :paragraph) {
    expect isolated(typed) == typed
    return
  }

  line = reading("Give {isolated(typed)} $17,135.50")
  expect without(line, ["[]", "\n", "\u{2029}"]) == "Give  $17,135.50"
  marks: [Str] = ["\u{2068}", "\u{2069}"]
  expect without(isolated(typed), marks) == without(typed, marks)
}

test "each character that can reorder others is set apart, even by itself" {
  piece = each(Piece.all[4..15])
  expect reading("{isolated(piece.text)} 12") == "[] 12"
}

expect isolated("Zoë’s 屋根 🏠") == "Zoë’s 屋根 🏠"
