fn pieces(line: Str) -> List<Text> { split(line).map(statement => "{statement.text}") }

expect pieces(`e0 { a; } ## b; }`) == [`e0 {`, ` a;`, ` } ## b; }`]
expect pieces(`/* a; */ b "c\"; {"; /* } */ d`) == [`/* a; */ b "c\"; {";`, ` /* } */ d`]
expect pieces(`a e0/*; b c#1; d;`) == [`a e0/*;`, ` b c#1;`, ` d;`]
expect split(`/* é */ protect: inactive: unit 1 /* b */ {`)[0].words() == ["unit", "1"]

table Piece | text: Str {
  word      | "é"
  space     | " "
  opening   | `{`
  semicolon | ";"
  quote     | `"`
  escape    | `\`
  hash      | "#"
  comment   | "/*"
  uncomment | "*/"
  newline   | "\n"
}

test "no part of a line is lost or repeated" (drawn: List<Piece>) {
  line = drawn.map(piece => piece.text).join("")
  expect pieces(line).join("") == line
  expect not pieces(line).is_empty()
}
