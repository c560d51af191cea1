// Sets of inputs. An input is a list with one number for each of the table's fields.
import ./outline { Outline }
import ./values { Values }

// The inputs whose every field has one of that field's values. Copying a pattern is cheap.
pub type Pattern { pub readonly fields: Frozen<List<Values>>, outline: Outline }
  claim every input: List<Int> {
    if @holds(input) { @outline.holds(input) }
  }

Pattern is Equal

pub fn Pattern.of(take fields: List<Values>) -> Pattern {
  claim identical(result.fields.value, old fields)

  outline = Outline.of(fields)
  Pattern { fields: Frozen.of(fields), outline }
}

pub fn Pattern.matches(self, input: [Int]) -> Bool {
  claim result == @holds(input)

  if input.size != @fields.size { return false }
  for at, values in @fields {
    if not values.has(input[at]) { return false }
  }

  true
}

pub inline fn Pattern.overlaps(self, other: Pattern) -> Bool {
  claim result == any input: List<Int> { @holds(input) and other.holds(input) }

  @outline.meets(other.outline) and @overlaps_in_each_field(other)
}

fn Pattern.overlaps_in_each_field(self, other: Pattern) -> Bool {
  claim result == any input: List<Int> { @holds(input) and other.holds(input) }

  if other.fields.size != @fields.size { return false }

  // The outlines have met, so the first two fields are the least likely to be apart.
  for at in 2..@fields.size {
    if not @fields[at].overlaps(other.fields[at]) { return false }
  }

  for at in 0..min(2, @fields.size) {
    if not @fields[at].overlaps(other.fields[at]) { return false }
  }

  // Each field has a value that both accept, and those make an input.
  spec common = range_list(0, @fields.size).map(at => common_value(@fields[at], other.fields[at]))
  prove @holds(common) and other.holds(common)
  true
}

// Whether every input that `other` matches is matched by this pattern too.
pub fn Pattern.covers(self, other: Pattern) -> Bool {
  claim result == every input: List<Int> {
    if other.holds(input) { @holds(input) }
  }

  if other.is_empty() { return true }
  if other.fields.size != @fields.size { return false }
  for at, values in @fields {
    if not values.covers(other.fields[at]) {
      proof each_value_has_an_input(other, at)
      return false
    }
  }

  true
}

fn Pattern.is_empty(self) -> Bool {
  claim result == every input: List<Int> { not @holds(input) }

  // If each field has a value, the lowest ones make an input.
  prove @fields.any(values => values.spans.is_empty()) or @holds(corner_of(self))

  @fields.any(values => values.spans.is_empty())
}

// The inputs that `other` doesn't match, if there's just one field in which it lacks any values.
internal fn Pattern.one_piece_without(self, other: Pattern) -> Pattern? {
  require other.fields.size == @fields.size
  claim if result is some(piece) {
    every input: List<Int> {
      piece.holds(input) == (@holds(input) and not other.holds(input))
    }
  }

  var excess: Size? = none
  for at, values in @fields {
    invariant every done in 0..at { done == excess or other.fields[done].covers(@fields[done]) }

    if other.fields[at].covers(values) { continue }
    if excess is not none { return none }
    excess = at
  }

  field = try excess
  @narrowed(field, @fields[field].intersection(other.fields[field]).complement())
}

pub fn Pattern.intersection(self, other: Pattern) -> Pattern {
  require other.fields.size == @fields.size
  claim every input: List<Int> {
    result.holds(input) == (@holds(input) and other.holds(input))
  }

  Pattern.of(List.filled_by(@fields.size, at => @fields[at].intersection(other.fields[at])))
}

// The input that has the lowest value of each field, or none if nothing matches.
pub fn Pattern.lowest(self) -> List<Int>? {
  claim if result is some(input) {
    @holds(input)
  } else {
    every input: List<Int> { not @holds(input) }
  }

  var input = List<Int>()
  for values in @fields { input.push((try values.spans.first()).low) }
  input
}

// Splits the inputs that `other` doesn't match into patterns that don't overlap.
internal fn Pattern.without(self, other: Pattern) -> List<Pattern> {
  require other.fields.size == @fields.size
  claim every input: List<Int> {
    any_holds(result, input) == (@holds(input) and not other.holds(input))
  }

  var pieces = List<Pattern>(), rest = self
  for at, values in other.fields {
    invariant every input: List<Int> {
      rest.holds(input)
        == (@holds(input) and every done in 0..at { other.fields[done].holds(input[done]) })
    }

    invariant every input: List<Int> {
      any_holds(pieces, input) == (@holds(input) and not rest.holds(input))
    }

    if values.covers(rest.fields[at]) { continue }
    inside = rest.narrowed(at, values)
    pieces.push(rest.narrowed(at, inside.fields[at].complement()))
    rest = inside
  }

  pieces
}

fn Pattern.narrowed(self, at: Size, values: Values) -> Pattern {
  require at < @fields.size
  claim result.fields.size == @fields.size
  claim every input: List<Int> {
    result.holds(input) == (@holds(input) and values.holds(input[at]))
  }

  var fields = copy @fields.value
  fields[at] = fields[at].intersection(values)
  Pattern.of(fields)
}

pub spec fn Pattern.holds(self, input: [Int]) -> Bool {
  input.size == @fields.size and every at, values in @fields { values.holds(input[at]) }
}

pub spec fn any_holds(patterns: [Pattern], input: [Int]) -> Bool {
  any pattern in patterns { pattern.holds(input) }
}

spec fn corner_of(pattern: Pattern) -> [Int] {
  pattern.fields.map(values => values.spans.first()?.low else 0)
}

spec fn common_value(a: Values, b: Values) -> Int {
  claim if a.overlaps(b) { a.holds(result) and b.holds(result) }

  (a.spans + b.spans).first_where(span => a.holds(span.low) and b.holds(span.low))?.low else 0
}

// If a pattern matches anything, then each of a field's values is in some input that it matches.
proof fn each_value_has_an_input(pattern: Pattern, at: Size) {
  require at < pattern.fields.size, not pattern.is_empty()
  claim every value: Int {
    if pattern.fields[at].holds(value) {
      any input: List<Int> { pattern.holds(input) and input[at] == value }
    }
  } by {
    spec corner = corner_of(pattern)
    spec changed = corner[..at] + [value] + corner[at + 1..]
    prove pattern.holds(changed) and changed[at] == value
  }
}
