// Stretches of a lot line, measured in the report's steps from the corner that it leads from.
import big { Integer }
import ./number

// It has both its ends, which may be the same.
pub data Stretch { from: Integer, to: Integer }

// The shortest stretch that has both.
pub fn Stretch.hull(self, other: Stretch) -> Stretch {
  Stretch { from: number.smaller(@from, other.from), to: number.larger(@to, other.to) }
}

// Returns them in ascending order, with any that touch or overlap made into one.
pub fn joined(take stretches: List<Stretch>) -> List<Stretch> {
  stretches.sort_with((a, b) => a.from.compare(b.from) < 0)
  var apart = List<Stretch>()
  for next in stretches {
    if edit apart.last() is some(last) and next.from.compare(last.to) <= 0 {
      last = last.hull(next)
    } else {
      apart.push(next)
    }
  }

  apart
}

pub fn total(stretches: [Stretch]) -> Integer {
  var length = Integer.from_int(0)
  for stretch in stretches { length = length.add(stretch.to.sub(stretch.from)) }
  length
}
