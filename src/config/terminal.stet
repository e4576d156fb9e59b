// Reads the strokes that a terminal shows nothing for: spaces, control characters and escape codes.

// What a stroke does to the line on the screen.
internal type Effect = space | goes_back | clears | moves_on | nothing

// If the text begins with a stroke that's known, returns its effect and the text after it.
internal fn after_stroke(text: Str) -> (Effect, Str)? {
  match try text.get(0) {
    // A carriage return has become a line break by now.
    '\n' | '\u{8}' => (:goes_back, text[1..])
    ' ' | '\t' | '\u{c}' => (:space, text[1..])
    // These are padding, the bell, and shifting out and in.
    '\0' | '\u{7}' | '\u{e}' | '\u{f}' => (:nothing, text[1..])
    '\u{1b}' => after_escape(text[1..])
    else => none
  }
}

const arguments = ascii_set("0123456789;?")

// Most escape codes are ESC [, any numbers, and a letter, as in ESC [ 42 D.
fn after_escape(code: Str) -> (Effect, Str)? {
  // This picks the usual character set, and is part of how xterm ends highlighting.
  if code.strip_prefix("(B") is some(rest) { return (:nothing, rest) }

  body = try code.strip_prefix("[")
  command = body.trim_start_chars(arguments)
  letter = try command.get(0)
  if not letter.is_letter() { return none }
  (effect_of(letter, numbers: body[..body.size - command.size]), command[1..])
}

fn effect_of(letter: u8, numbers: Str) -> Effect {
  match letter {
    'D' | 'E' | 'F' => :goes_back
    'C' => :moves_on
    'G' => going_to(column: numbers)
    'H' | 'f' => going_to(column: numbers.cut(';').1 else "")
    'J' | 'K' | 'M' | 'P' | 'X' => :clears
    else => :nothing
  }
}

fn going_to(column: Str) -> Effect {
  if column.trim_start_chars("0") is "" | "1" { :goes_back } else { :moves_on }
}

// Drops each stroke that's known, apart from spaces.
internal fn without_codes(line: Str) -> Text {
  var shown = "", rest = line
  while not rest.is_empty() {
    if after_stroke(rest) is some((effect, after)) and effect is not :space {
      rest = after
    } else {
      first = rest.first_chars(1)
      shown.add(first)
      rest = rest[first.size..]
    }
  }

  shown
}

// If the line begins with an escape code, drops its leading codes and the spaces between them.
internal fn without_leading_codes(line: Str) -> Str {
  if not line.starts_with("\u{1b}") { return line }
  var rest = line
  while after_stroke(rest.trim_start()) is some((_, after)) { rest = after }
  rest
}

// Whether the text begins with any control character, known or not. Control-C isn't a code, as
// Cisco closes a banner with it.
internal fn begins_with_code(text: Str) -> Bool {
  text.decode_char(0) is some((first, _))
    and first is '\0'..='\u{1f}' | '\u{7f}'..='\u{9f}'
    and first != '\u{3}'
}
