// Small worlds for tests, and a plain model of a table that tries every input. The model is written
// from the spec, and uses none of the package's logic.
import ../model/rules { Rule }
import ../model/values { Values }

// There are two fields, which run from 0 to 2, so there are nine inputs.
pub const input_count = 9

// There's a bit for each of a field's three values, and then `outside`, which is for the values on
// both sides of those. They can't arrive.
pub type Bits = Int where 0 <= it < 16
pub const outside = 8

pub type Outcome = Int where 0 <= it < 4
pub type Label = Int where 0 <= it < 100

// A rule, with the values that it accepts in each field. Its name comes from the label alone.
pub data Sketch { first: Bits, second: Bits, outcome: Outcome, label: Label = 0 }

pub const unmatched = 0

pub fn fields() -> List<Values> { [Values.between(0, 2), Values.between(0, 2)] }

pub fn Sketch.name(self) -> Text { "rule {@label}" }

pub fn Sketch.rule(self) -> Rule<Int> {
  Rule<Int>.new(@name(), [values_of(@first), values_of(@second)], @outcome)
}

fn values_of(bits: Int) -> Values {
  inside = [0, 1, 2].filter(value => has_bit(bits, value))
  Values.one_of(if has_bit(bits, 3) { inside + [-1, 3] } else { inside })
}

// Reads the sketch back from the rule's name, values and outcome. It has to be all that's there.
pub fn sketch_of(rule: Rule<Int>) -> Sketch {
  sketch = Sketch {
    first: bits_of(rule.pattern.fields[0]),
    second: bits_of(rule.pattern.fields[1]),
    outcome: rule.outcome,
    label: rule.name.trim_prefix("rule ").to_int() else panic("no sketch is called {rule.name}"),
  }

  expect sketch.rule() == rule
  sketch
}

fn bits_of(values: Values) -> Int {
  [0, 1, 2, 3].sum(value => Int(values.spans.any(span => span.low <= value <= span.high)) << value)
}

fn has_bit(bits: Int, value: Int) -> Bool { ((bits >> value) & 1) == 1 }

pub fn Sketch.matches(self, input: [Int]) -> Bool {
  has_bit(@first, input[0]) and has_bit(@second, input[1])
}

pub fn can_arrive(input: [Int]) -> Bool { input.size == 2 and input.all(value => 0 <= value <= 2) }

// The outcome of each input, where input n has n / 3 and n % 3 in its fields.
pub fn outcomes(sketches: [Sketch]) -> List<Int> {
  List.filled_by(input_count, n => {
    for sketch in sketches {
      if sketch.matches([n / 3, n % 3]) { return Int(sketch.outcome) }
    }

    unmatched
  })
}

// The inputs that the rule at this position is the first to match, numbered as above.
pub fn inputs_won(sketches: [Sketch], position: Int) -> List<Int> {
  List
    .filled_by(input_count, n => n)
    .filter(n => sketches.find_where(sketch => sketch.matches([n / 3, n % 3])) == position)
}

// The inputs that get neither their old outcome nor their new one.
pub fn strays(now: [Sketch], current: [Sketch], wanted: [Sketch]) -> List<List<Int>> {
  (actual, before, after) = (outcomes(now), outcomes(current), outcomes(wanted))
  var found = List<List<Int>>()
  for n in 0..input_count {
    if actual[n] != before[n] and actual[n] != after[n] { found.push([n / 3, n % 3]) }
  }

  found
}
