// The lines under `action NAME` or `signal NAME`. Each is a clause, such as `takes` or `on`.
import ./source { Block, Mistake, Words }

// Returns each line's clause with the rest of its words. They may come in any order, but only once
// each. `see` gets each as it's found, so a mistake that it finds comes before any on a later line.
pub fn find_all<Clause: Key + Plain>(
  name: Str,
  lines: [Block],
  eat_clause: fn(edit Words) -> Clause fails Mistake,
  see: fn(Clause, Words) fails Mistake,
) -> Map<Clause, Words> {
  var found = Map<Clause, Words>()
  for line in lines {
    line.expect_no_children()
    var words = line.words()
    clause = eat_clause(edit words)
    if found.get(clause) is some(earlier) {
      fail line.mistake("`{name}` already has such a line, at line {earlier.line}")
    }

    see(clause, words)
    found[clause] = words
  }

  found
}

// Reads the keyword of one of these clauses. `choices` lists them for a line that has none.
pub fn eat_one_of<Clause: Plain>(
  edit words: Words,
  all: [Clause],
  keyword: fn(Clause) -> Str,
  choices: Str,
) -> Clause {
  for clause in all {
    if words.eat_keyword(keyword(clause)) { return clause }
  }

  fail words.expected(choices)
}

pub type Ticks = Int where it >= 1

// Reads `5 ticks`, `1 tick` or just `5`.
pub fn parse_ticks(words: Words) -> Ticks {
  count = (words.rest().strip_suffix("ticks") else words.rest().trim_suffix("tick")).trim_end()
  if count.to_int() is some(number) and Ticks.of(number) is some(ticks) { return ticks }
  fail words.expected("a whole number of ticks, from 1 up")
}
