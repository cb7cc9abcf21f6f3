fn shape(blocks: [Block]) -> Text {
  blocks.map(block => "{block.line}{block.text}({shape(block.children)})").join("")
}

test "lines nest by their indentation" {
  expect shape(outline("a\n  b\n    c\n  d\ne\n")) == "1a(2b(3c())4d())5e()"
  expect shape(outline("a\n\tb\n\t\tc")) == "1a(2b(3c()))"
  expect outline("").is_empty()
}

test "comments, blank lines and a Windows editor's marks are skipped" {
  expect shape(outline("\u{feff}# top\r\na # why\r\n\r\n      # aside\r\n  b\r\n")) == "2a(5b())"
}

test "a comment can't hide the line after a lone CR" {
  expect outline("sequence\n  # only if it's safe\r  if clear\n  do drive") fails Mistake {
    line: 2,
    ..,
  }
}

table LineEnd | text: Str {
  lf          | "\n"
  cr_lf       | "\r\n"
  cr_cr_lf    | "\r\r\n"
  cr          | "\r"
}

data DrawnLine { has_code: Bool, has_comment: Bool, end: LineEnd }

test "every line of code is kept, or the file is refused at its first lone CR" (
  lines: List<DrawnLine>,
) {
  var text = "", kept = ""
  for at, line in lines {
    if line.has_code {
      text.add("a")
      kept.add("{at + 1}a()")
    }

    if line.has_comment or not line.has_code { text.add(" # why") }
    text.add(line.end.text)
  }

  text.add("z")
  if lines.find_where(line => line.end == :cr) is some(at) {
    found = shape(outline(text)) catch e { "refused at {e.line}" }
    expect found == "refused at {at + 1}"
  } else {
    expect shape(outline(text)) == "{kept}{lines.size + 1}z()"
  }
}

test "a line has to line up with one above it" {
  expect outline("  a") fails Mistake { line: 1, .. }
  expect outline("a\n    b\n  c") fails Mistake { line: 3, .. }
  expect outline("a\n\tb\n  c") fails Mistake { line: 3, .. }
}

fn staircase(depth: Size) -> Text {
  List.filled_by(depth + 1, n => " ".repeat(n) + "a").join("\n")
}

test "nesting has a limit" {
  expect outline(staircase(500)).size == 1
  expect outline(staircase(501)) fails Mistake { line: 502, .. }
}

test "a line is read as names and numbers" {
  block = Block { line: 4, text: "needs left_2 ,arm = -0.5 5x" }
  var words = block.words()
  expect not words.eat_keyword("need") and words.eat_keyword("needs")
  expect words.names("a name") == ["left_2", "arm"]
  expect words.eat_symbol("=") and words.number("a number") == -0.5
  expect words.number("a number") fails Mistake {
    line: 4,
    message: "expected a number, but found `5x`",
  }

  expect words.name("a name") fails Mistake { message: "expected a name, but found `5x`", .. }
}
