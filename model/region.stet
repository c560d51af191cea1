// The inputs that reach one row of a table: those that match it, and no row above it.
import ./pattern { Pattern, any_holds }

// The inputs that match `bounds` and none of the holes. Most holes are only cut out when an example
// is asked for, since the pieces can be very many and an example is usually in the first few.
pub type Region { pub readonly bounds: Pattern, pub readonly holes: List<Pattern> }

pub fn Region.of(bounds: Pattern) -> Region {
  claim every input: List<Int> { result.holds(input) == bounds.holds(input) }

  Region { bounds, holes: [] }
}

pub fn Region.exclude(edit self, pattern: Pattern) {
  claim every input: List<Int> {
    @holds(input) == ((old self).holds(input) and not pattern.holds(input))
  }

  if not pattern.overlaps(@bounds) { return }

  // A hole that leaves one piece is cut out at once, so a table with one field never has holes.
  if @bounds.one_piece_without(pattern) is some(piece) {
    @bounds = piece
  } else {
    @holes.push(pattern)
  }
}

// The part of this region that the pattern matches, or none if there's plainly no such part.
pub fn Region.within(self, pattern: Pattern) -> Region? {
  claim every input: List<Int> {
    (result is some(part) and part.holds(input)) == (@holds(input) and pattern.holds(input))
  }

  if not pattern.overlaps(@bounds) { return none }
  var part = Region.of(@bounds.intersection(pattern))
  for at, hole in @holes {
    invariant every input: List<Int> {
      part.holds(input)
        == (@bounds.holds(input) and pattern.holds(input) and not any_holds(@holes[..at], input))
    }

    if not hole.overlaps(part.bounds) { continue }
    if hole.covers(part.bounds) { return none }
    part.exclude(hole)
  }

  part
}

// Returns one of the region's inputs, or none if it's empty.
pub fn Region.example(self) -> List<Int>? {
  claim if result is some(input) {
    @holds(input)
  } else {
    every input: List<Int> { not @holds(input) }
  }

  var parts: List<Region> = [self]
  while parts.pop() is some(part) {
    invariant every input: List<Int> { @holds(input) == parts.any(each => each.holds(input)) }

    corner = part.bounds.lowest() else continue
    hole = part.holes.first_where(hole => hole.matches(corner)) else return corner
    pieces = part.bounds.without(hole)
    spec waiting = parts
    for at, piece in pieces {
      invariant every input: List<Int> {
        parts.any(each => each.holds(input))
          == (waiting.any(each => each.holds(input))
            or (part.holds(input) and any_holds(pieces[..at], input)))
      }

      if part.within(piece) is some(smaller) { parts.push(smaller) }
    }
  }

  none
}

pub spec fn Region.holds(self, input: [Int]) -> Bool {
  @bounds.holds(input) and not any_holds(@holes, input)
}
