// What the two input formats share: a statement on each line, positions, and mistakes.
import ./geometry { Vector }
import ./number { Number }

// `line` is none for a mistake in the file as a whole.
pub data Mistake { line: Int?, message: Text }

// `words` stops at a comment, which begins with a word that begins with #.
pub data Statement { line: Int, text: Str, words: List<Str> }

// Returns the lines that aren't blank or just a comment.
pub fn statements(file: Str) -> List<Statement> {
  var found = List<Statement>()
  for index, text in file.lines() {
    // An editor shows what follows one as a new line, so a face could hide behind a comment.
    if text.trim().has('\r') {
      fail Mistake { line: index + 1, message: "a carriage return needs a line feed after it" }
    }

    var words = text.words().list()
    if words.find_where(word => word.starts_with("#")) is some(comment) { words.truncate(comment) }
    if not words.is_empty() { found.push(Statement { line: index + 1, text, words }) }
  }

  found
}

pub fn Statement.mistake(self, take message: Text) -> Mistake { Mistake { line: @line, message } }

pub fn Statement.number(self, word: Str) -> Number {
  Number.parse(word) else fail @mistake("expected a number, but found \"{word}\"")
}

// A position as it was written.
pub data Position { x: Number, y: Number, z: Number }

pub fn Statement.position(self, x: Str, y: Str, z: Str) -> Position {
  Position { x: @number(x), y: @number(y), z: @number(z) }
}

// The number of decimal places that it takes to hold this position.
pub fn Position.places(self) -> Size { max(@x.places, max(@y.places, @z.places)) }

pub fn Position.units(self, places: Size) -> Vector {
  Vector { x: @x.units(places), y: @y.units(places), z: @z.units(places) }
}
