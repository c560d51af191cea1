// The inputs that reach one row of a table: those that match it, and no row above it.
import ./pattern { Pattern, any_holds }

// The inputs that match `bounds` and none of the holes. The holes are only cut out when an example
// is asked for, since the pieces can be very many and an example is usually in the first few.
pub type Region { pub readonly bounds: Pattern, holes: List<Pattern> }

pub fn Region.of(bounds: Pattern) -> Region {
  claim every input: List<Int> { result.holds(input) == bounds.holds(input) }

  Region { bounds, holes: [] }
}

pub fn Region.exclude(edit self, pattern: Pattern) {
  claim every input: List<Int> {
    @holds(input) == ((old self).holds(input) and not pattern.holds(input))
  }

  if pattern.overlaps(@bounds) { @holes.push(pattern) }
}

// The part of this region that the pattern matches, or none if there's plainly no such part.
pub fn Region.within(self, pattern: Pattern) -> Region? {
  claim every input: List<Int> {
    (result is some(part) and part.holds(input)) == (@holds(input) and pattern.holds(input))
  }

  if not pattern.overlaps(@bounds) { return none }
  bounds = @bounds.intersection(pattern)
  var holes = List<Pattern>()
  for hole in @holes {
    if not hole.overlaps(bounds) { continue }
    if hole.covers(bounds) { return none }
    holes.push(hole)
  }

  Region { bounds, holes }
}

// Returns one of the region's inputs, or none if it's empty.
pub fn Region.example(self) -> List<Int>? {
  claim if result is some(input) {
    @holds(input)
  } else {
    every input: List<Int> { not @holds(input) }
  }

  var pieces: List<Pattern> = [@bounds]
  while pieces.pop() is some(piece) {
    invariant every input: List<Int> {
      if any_holds(pieces, input) { @bounds.holds(input) }
    }

    invariant every input: List<Int> {
      if @holds(input) { any_holds(pieces, input) }
    }

    corner = piece.lowest() else continue
    first = @holes.find_where(hole => hole.matches(corner)) else return corner
    if not @holes[first..].any(hole => hole.covers(piece)) {
      pieces.append(piece.without(@holes[first]))
    }
  }

  none
}

pub spec fn Region.holds(self, input: [Int]) -> Bool {
  @bounds.holds(input) and not any_holds(@holes, input)
}
