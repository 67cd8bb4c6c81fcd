// Splits a model's text into tokens.
import unicode
import ./fraction { Fraction }
import ./mistake { Mistake, Position }

pub type Kind = word | number(Fraction) | symbol | quoted | end
pub data Token { kind: Kind, text: Text, position: Position }

// The tokens of a text, which always close with an `end`, and how many have been read.
pub type Tokens { all: List<Token>, read_count: Size = 0 }

const keywords = """
  let var arrived stranded action when use charge nothing policy forbid claim under safe
  if then else and or not min max floor ceil
  """

const long_symbols: List<Text> = ["..", "==", "!=", "<=", ">="]
const short_symbols = `+-*/<>=(){},:;`

// Unicode's line ends, besides LF. An editor may show any of them as a new line, so a comment that
// ran on past one would hide a part of the model.
const other_line_ends: List<Text> = [
  "\r\n",
  "\r",
  "\u{b}",
  "\u{c}",
  "\u{85}",
  "\u{2028}",
  "\u{2029}",
]

pub fn Tokens.new(text: Str) -> Tokens {
  var plain: Text = text.trim_prefix("\u{feff}")
  for ending in other_line_ends { plain = plain.replace(ending, "\n") }

  var all = List<Token>(), end = Position { line: 1, column: 1 }
  for index, line in plain.lines() {
    add_line(edit all, line.char_list(), index + 1)
    end = Position { line: index + 1, column: line.char_count() + 1 }
  }

  all.push(Token { kind: :end, text: "", position: end })
  Tokens { all }
}

pub fn Tokens.peek(self) -> read Token { @all[@read_count] }

pub fn Tokens.position(self) -> Position { @peek().position }

pub fn Tokens.advance(edit self) {
  require @peek().kind != :end

  @read_count += 1
}

// Reads this keyword or symbol if it comes next, and returns whether it did.
pub fn Tokens.eat(edit self, text: Str) -> Bool {
  is_next = @peek().kind is :word | :symbol and @peek().text == text
  if is_next { @advance() }
  is_next
}

// Reads a keyword or a symbol that has to come next.
pub fn Tokens.demand(edit self, text: Str) {
  if not @eat(text) { fail @unexpected("`{text}`") }
}

// Reads a token of a kind that has to come next, and returns its text.
pub fn Tokens.demand_kind(edit self, kind: Kind, wanted: Str) -> Text {
  token = copy @peek()
  if token.kind != kind { fail @unexpected(wanted) }
  @advance()
  token.text
}

// Reads a word that isn't a keyword.
pub fn Tokens.demand_name(edit self, wanted: Str) -> Text {
  if keywords.words().has(@peek().text) { fail @unexpected(wanted) }
  @demand_kind(:word, wanted)
}

pub fn Tokens.unexpected(self, wanted: Str) -> Mistake {
  found = match @peek().kind {
    :end => "the end of the model"
    :quoted => "a title in quotes"
    :word | :number(_) | :symbol => "`{@peek().text}`"
  }

  @position().mistake("expected {wanted}, but found {found}")
}

fn add_line(edit tokens: List<Token>, written: [Char], line: Int) {
  chars = written.map(to_ascii_form)
  var at = 0
  while at < chars.size and chars[at] != '#' {
    position = Position { line, column: at + 1 }
    if chars[at].is_space() {
      at += 1
    } else if chars[at] is '"' | '“' {
      title = read_title(written[at..], position)
      tokens.push(Token { kind: :quoted, text: join(title), position })
      at += title.size + 2
    } else {
      (kind, size) = read_token(chars[at..], position)
      tokens.push(Token { kind, text: join(chars[at..at + size]), position })
      at += size
    }
  }
}

// A Chinese input method types full-width forms such as ，：（％, which look much like ASCII's.
fn to_ascii_form(c: Char) -> Char {
  match c {
    '！'..='～' => Char(u8(Int(c) - 0xfee0))
    '\u{3000}' | '\u{a0}' => ' '
    else => c
  }
}

// Returns what's between the quote that `chars` starts with and its partner.
fn read_title(chars: [Char], position: Position) -> [Char] {
  closer = if chars[0] == '“' { '”' } else { chars[0] }
  size = chars[1..].find(closer) else fail position.mistake("this quote isn't closed on its line")
  chars[1..1 + size]
}

// Returns the kind and size of the token that `chars` starts with.
fn read_token(chars: [Char], position: Position) -> (Kind, Int) {
  first = chars[0]
  if first.is_digit() { return read_number(chars, position) }
  if is_in_word(first) { return (:word, run_size(chars, is_in_word)) }
  if long_symbols.has(join(chars.first_items(2))) { return (:symbol, 2) }
  if short_symbols.contains("{first}") { return (:symbol, 1) }

  shown = if unicode.is_printable(first) {
    "`{first}`"
  } else {
    "U+{Int(first).hex(4).upper_ascii()}"
  }

  fail position.mistake("{shown} has no meaning here")
}

// Reads a number such as 40, 0.25 or 99.5%.
fn read_number(chars: [Char], position: Position) -> (Kind, Int) {
  var size = run_size(chars, c => c.is_digit()), decimals = ""
  whole = join(chars[..size])
  if chars[size..] is ['.', '0'..='9', ..] {
    rest = chars[size + 1..]
    decimals = join(rest[..run_size(rest, c => c.is_digit())])
    size += 1 + decimals.size
  }

  var places = decimals.size
  if chars.get(size) == '%' {
    places += 2
    size += 1
  }

  value = scale_down(whole + decimals, places)
    else fail position.mistake("this number has too many digits")
  (:number(value), size)
}

fn scale_down(digits: Str, places: Size) -> Fraction? {
  Fraction(try digits.to_int(), try 10.checked_pow(places)) catch _ {
    panic("an Int over a power of ten is a fraction")
  }
}

// Marks count as letters, since scripts such as Tibetan can't be spelled without them.
fn is_in_word(c: Char) -> Bool {
  c == '_' or c.is_digit() or unicode.is_letter(c) or unicode.category(c).label.starts_with("M")
}

fn run_size(chars: [Char], belongs: fn(Char) -> Bool) -> Size {
  chars.find_where(c => not belongs(c)) else chars.size
}

fn join(chars: [Char]) -> Text {
  var text = ""
  for c in chars { text.push_char(c) }
  text
}
