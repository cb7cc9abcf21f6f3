// The text of a routine: its lines, how they nest, and the words on them.
import printf
import scan

// Something wrong in a file that a student wrote.
pub data Mistake { line: Int, message: Text }

pub fn decode(bytes: [u8]) -> Str {
  if bytes.utf8() is some(text) { return text }
  index = bytes.split('\n').list().find_where(line => line.utf8() is none)
    else panic("lines of UTF-8 make a text of UTF-8")
  fail Mistake { line: index + 1, message: "this line isn't UTF-8 text: save the file as UTF-8" }
}

// A line without its comment, and the lines that are indented under it.
pub data Block { line: Int, text: Text, children: List<Block> = [] }

// Deeper nesting is refused, so that the functions that follow it can't run out of stack.
pub const max_nesting = 500

type Line { number: Int, indent: Str, text: Str }

// Nests the lines by their indentation, which may use spaces or tabs.
pub fn outline(text: Str) -> List<Block> {
  var lines = List<Line>()
  for index, whole in text.lines() {
    // Editors differ on whether a lone CR ends a line, and so on whether it ends a comment.
    if whole.trim_end().has('\r') {
      fail Mistake { line: index + 1, message: "a CR isn't followed by an LF" }
    }

    code = whole.cut('#').0.trim_end()
    if code.is_empty() { continue }
    words = code.trim_start()
    lines.push(Line { number: index + 1, indent: code[..code.size - words.size], text: words })
  }

  var next = 0
  blocks = blocks_at("", lines, edit next, 0)
  if lines.get(next) is some(stray) {
    fail Mistake { line: stray.number, message: "this line doesn't line up with any line above it" }
  }

  blocks
}

fn blocks_at(indent: Str, lines: [Line], edit next: Int, depth: Int) -> List<Block> {
  var blocks = List<Block>()
  while lines.get(next) is some(line) and line.indent == indent {
    if depth > max_nesting { fail too_deep(line.number) }
    next += 1
    var block = Block { line: line.number, text: printable(line.text) }
    if lines.get(next) is some(below)
        and below.indent != indent
        and below.indent.starts_with(indent) {
      block.children = blocks_at(below.indent, lines, edit next, depth + 1)
    }

    blocks.push(block)
  }

  blocks
}

// The chart repeats labels and conditions, so they mustn't be able to garble a terminal.
fn printable(text: Str) -> Text { printf.replace_control_chars(text.replace("\t", " ")) }

pub fn too_deep(line: Int) -> Mistake {
  Mistake { line, message: "this is nested more than {max_nesting} levels deep" }
}

pub fn Block.mistake(self, message: Str) -> Mistake { Mistake { line: @line, message } }

pub fn Block.expect_no_children(self) {
  if @children.first() is some(child) {
    fail child.mistake("nothing can be indented under `{@text}`")
  }
}

// Reads one line from left to right.
pub type Words { pub readonly line: Int, scanner: scan.Scanner }

const name_bytes = ascii_set_where(c => c is 'a'..='z' | 'A'..='Z' | '0'..='9' | '_')

const number_bytes =
  ascii_set_where(c => c is 'a'..='z' | 'A'..='Z' | '0'..='9' | '_' | '.' | '+' | '-')

pub fn Block.words(self) -> Words { Words { line: @line, scanner: scan.new(@text) } }

pub fn Words.mistake(self, message: Str) -> Mistake { Mistake { line: @line, message } }

// Returns a mistake that says what should have come next.
pub fn Words.expected(self, what: Str) -> Mistake {
  found = if @rest().is_empty() { "the end of the line" } else { "`{@rest()}`" }
  @mistake("expected {what}, but found {found}")
}

pub fn Words.rest(self) -> Str { @scanner.rest.trim() }

pub fn Words.eat_symbol(edit self, symbol: Str) -> Bool { @scanner.eat_token(symbol) }

pub fn Words.eat_keyword(edit self, keyword: Str) -> Bool {
  @scanner.eat_keyword(keyword, name_bytes)
}

pub fn Words.is_at_name(self) -> Bool { @rest().get(0) is some('a'..='z' | 'A'..='Z' | '_') }

pub fn Words.name(edit self, what: Str) -> Text {
  if not @is_at_name() { fail @expected(what) }
  @scanner.eat_word(name_bytes)
}

// Reads one or more names, with commas between them.
pub fn Words.names(edit self, what: Str) -> List<Text> {
  var names: List<Text> = [@name(what)]
  while @eat_symbol(",") { names.push(@name(what)) }
  names
}

pub fn Words.number(edit self, what: Str) -> F64 {
  var ahead = @scanner
  number = ahead.eat_word(number_bytes).to_float() else fail @expected(what)
  @scanner = ahead
  number
}

pub fn Words.expect_end(self) {
  if not @rest().is_empty() { fail @expected("the end of the line") }
}

// Returns the position of a name among those that the routine declares.
pub fn Words.look_up(self, name: Str, kind: Str, declared: [Text]) -> Size {
  if declared.find_where(known => known == name) is some(position) { return position }
  known = if declared.is_empty() { "none" } else { declared.join(", ") }
  fail @mistake("there's no {kind} named `{name}` (the routine declares {known})")
}
