// What the two input formats share: a statement on each line, positions, and mistakes.
import ./exact { Triple }
import ./geometry { Vector }
import ./number { Number }

// `line` is none for a mistake in the file as a whole.
pub data Mistake { line: Int?, message: Text }

// `words` stops at a comment, which begins with a word that begins with #.
pub data Statement { line: Int, text: Str, words: List<Str> }

// Returns the lines that aren't blank or just a comment.
pub fn statements(file: Str) -> List<Statement> {
  claim if succeeds { are_statements_of(result, file.lines()) }

  lines = file.lines()
  var found = List<Statement>()
  for index, text in lines {
    for char in text.trim().chars {
      if objection_to(char) is some(message) { fail Mistake { line: index + 1, message } }
    }

    words = words_of(text)
    if not words.is_empty() { found.push(Statement { line: index + 1, text, words }) }
  }

  found
}

// A face could hide behind any of these, even in a comment or a name. An editor may show what
// follows a stray break as a new line, and zeros are what a crash leaves in place of the rest of a
// file.
fn objection_to(char: Char) -> Str? {
  match char {
    '\r' => "a carriage return needs a line feed after it"
    '\u{b}' | '\u{c}' | '\u{85}' | '\u{2028}' | '\u{2029}' => "a line has to end with LF or CR LF"
    '\u{0}' => "this line has a zero byte, so the file is damaged or isn't plain text"
    else => none
  }
}

// Each line that has a word is there once, in order, with its number.
pub spec fn are_statements_of(found: [Statement], lines: [Str]) -> Bool {
  (every statement in found {
    1 <= statement.line <= lines.size
      and statement.text == lines[statement.line - 1]
      and statement.words == spoken(statement.text)
      and statement.words.size > 0
  })
    and (every i in 1..found.size { found[i - 1].line < found[i].line })
    and every index, text in lines {
      spoken(text).size == 0 or found.any(statement => statement.line == index + 1)
    }
}

// The words before the first that begins with #.
pub spec fn spoken(text: Str) -> [[u8]] {
  opaque

  words = text.word_list()
  words[..words.find_where(word => word.starts_with("#")) else words.size]
}

fn words_of(text: Str) -> List<Str> {
  claim result == spoken(text)

  var words = text.words().list()
  if words.find_where(word => word.starts_with("#")) is some(comment) { words.truncate(comment) }
  words
}

pub fn Statement.is_a(self, keyword: Str) -> Bool { @words.size > 0 and @words[0] == keyword }

pub fn Statement.mistake(self, take message: Text) -> Mistake { Mistake { line: @line, message } }

pub fn Statement.number(self, word: Str) -> Number {
  claim if succeeds { Number.parse(word) == result }

  Number.parse(word) else fail @mistake("expected a number, but found \"{word}\"")
}

// A position as it was written. `written_on` is its line in the file.
pub data Position { x: Number, y: Number, z: Number, written_on: Int }

pub fn Statement.position(self, x: Str, y: Str, z: Str) -> Position {
  claim if succeeds { result.is_spelled(x, y, z) and result.written_on == @line }

  Position { x: @number(x), y: @number(y), z: @number(z), written_on: @line }
}

pub spec fn Position.is_spelled(self, x: Str, y: Str, z: Str) -> Bool {
  Number.parse(x) == @x and Number.parse(y) == @y and Number.parse(z) == @z
}

pub spec fn Position.in_units(self, places: Size) -> Triple {
  Triple { x: @x.in_units(places), y: @y.in_units(places), z: @z.in_units(places) }
}

// The number of decimal places that it takes to hold this position.
pub fn Position.places(self) -> Size { max(@x.places, max(@y.places, @z.places)) }

pub fn Position.units(self, places: Size) -> Vector {
  claim result.value() == @in_units(places)

  Vector { x: @x.units(places), y: @y.units(places), z: @z.units(places) }
}
