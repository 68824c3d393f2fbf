// Why an allowance's usage is that of just its solids.
part of survey

proof fn Scope.gather_next(self, gathered: [List<Stretch>], throughs: [Through?], at: Size) {
  require at < throughs.size, throughs.size == @solids.size
  require every index, pieces in gathered { @gathers(pieces, index, throughs[..at]) }

  claim every index, pieces in gathered {
    if throughs[at] is some(found) and @covers(@solids[at], index) {
      @gathers(pieces + found.stretches, index, throughs[..at + 1])
    } else {
      @gathers(pieces, index, throughs[..at + 1])
    }
  } by {
    @gather_one(pieces, index, throughs, at)
  }
}

proof fn Scope.gather_one(self, pieces: [Stretch], index: Int, throughs: [Through?], at: Size) {
  require at < throughs.size, throughs.size == @solids.size, @gathers(pieces, index, throughs[..at])

  claim if throughs[at] is some(found) and @covers(@solids[at], index) {
    @gathers(pieces + found.stretches, index, throughs[..at + 1])
  } else {
    @gathers(pieces, index, throughs[..at + 1])
  }
}

proof fn Scope.joined_gathers(
  self,
  pieces: [Stretch],
  apart: [Stretch],
  index: Int,
  throughs: [Through?],
) {
  require @gathers(pieces, index, throughs), are_within(pieces, apart)
  require every half: Half {
    if have(apart, half) { have(pieces, half) }
  }

  claim @gathers(apart, index, throughs)
}
