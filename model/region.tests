import ./values { Values }

// A pattern over three fields that each run from 0 to 2, as a bit for each value.
type Bits = Int where 0 <= it < 8
type Sketch = (Bits, Bits, Bits)

fn pattern_of(sketch: Sketch) -> Pattern {
  Pattern.of(
    [sketch.0, sketch.1, sketch.2].map(
      bits => Values.one_of([0, 1, 2].filter(value => has_bit(bits, value)))
    )
  )
}

fn has_bit(bits: Int, value: Int) -> Bool { ((bits >> value) & 1) == 1 }

fn is_in(sketch: Sketch, input: [Int]) -> Bool {
  has_bit(sketch.0, input[0]) and has_bit(sketch.1, input[1]) and has_bit(sketch.2, input[2])
}

fn all_inputs() -> List<List<Int>> { List.filled_by(27, n => [n / 9, n / 3 % 3, n % 3].list()) }

test "a region has an example exactly when an input is left" (bounds: Sketch, holes: List<Sketch>) {
  var region = Region.of(pattern_of((7, 7, 7)))
  for hole in holes { region.exclude(pattern_of(hole)) }
  left =
    all_inputs().filter(input => is_in(bounds, input) and not holes.any(hole => is_in(hole, input)))

  if region.within(pattern_of(bounds)) is some(part) and part.example() is some(input) {
    expect left.has(input)
  } else {
    expect left.is_empty()
  }
}

test "taking one pattern from another leaves each input in one piece at most" (
  a: Sketch,
  b: Sketch,
) {
  pieces = pattern_of(a).without(pattern_of(b))
  for input in all_inputs() {
    expect pieces.count(piece => piece.matches(input))
      == Int(is_in(a, input) and not is_in(b, input))
  }
}

test "one input is found among billions that holes only cover together" {
  addresses = Values.prefix(0, 0, 32)
  var region = Region.of(Pattern.of([addresses, addresses]))
  region.exclude(Pattern.of([Values.exactly(123_456_789).complement(), addresses]))
  region.exclude(Pattern.of([addresses, Values.exactly(987_654_321).complement()]))
  expect region.example() == [123_456_789, 987_654_321].list()

  region.exclude(Pattern.of([Values.between(0, 200_000_000), Values.exactly(987_654_321)]))
  expect region.example() is none
}

test "a pattern covers one that matches nothing, whatever its other fields have" {
  expect pattern_of((1, 1, 1)).covers(pattern_of((0, 2, 1)))
}
