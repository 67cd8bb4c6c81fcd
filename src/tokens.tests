fn texts_of(text: Str) -> Text {
  tokens = Tokens(text) catch mistake { return "{mistake}" }
  tokens.all.filter(token => token.kind != :end).map(token => token.text).join("|")
}

test "words, numbers and symbols are split, and comments are left out" {
  expect texts_of("a_1<=0..2.5 # no \"\r\n-3%") == "a_1|<=|0|..|2.5|-|3%"
  expect texts_of(`claim "no #1 risk":`) == "claim|no #1 risk|:"
}

test "decimals and percentages are exact" {
  expect Tokens("0.1").peek().kind == :number(Fraction(1, 10))
  expect Tokens("99.5%").peek().kind == :number(Fraction(199, 200))
}

test "Chinese names and punctuation are read, and titles are kept as they were written" {
  expect texts_of("\u{feff}３０％：　at＝苏州，ལྷ") == "30%|:|at|=|苏州|,|ལྷ"
  expect texts_of("“冬季，满载”") == "冬季，满载"
}

test "a mistake has its line and column" {
  expect texts_of("a\n苏州 ?") == "2:4: `?` has no meaning here"
  expect texts_of("\u{1b}") == "1:1: U+001B has no meaning here"
  expect texts_of("\"open\n\"") == "1:1: this quote isn't closed on its line"
  expect texts_of("0.0000000000000000001") == "1:1: this number has too many digits"
  expect texts_of("9223372036854775808") == "1:1: this number has too many digits"
}

table Piece | text: Str {
  word      | "苏州"
  number    | "12%"
  gap       | " "
  comment   | "# note"
  title     | `"no #1"`
  quote     | `"`
}

fn placed_tokens(text: Str) -> Text {
  tokens = Tokens(text) catch mistake { return "{mistake}" }
  tokens.all.map(token => "{token.position} {token.text}").join("\n")
}

test "lines read the same, whichever of Unicode's line ends they have" (lines: List<List<Piece>>) {
  texts = lines.map(line => line.map(piece => piece.text).join(""))
  for ending in ["\r\n", "\r", "\u{b}", "\u{c}", "\u{85}", "\u{2028}", "\u{2029}"] {
    expect placed_tokens(texts.join(ending)) == placed_tokens(texts.join("\n"))
  }
}
