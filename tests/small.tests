// Small worlds for tests, and a plain model of a table that tries every input. The model is written
// from the spec, and uses none of the package's logic.
import ../model/rules { Rule }
import ../model/values { Values }

// There are two fields, which run from 0 to 2, so there are nine inputs.
pub const input_count = 9

pub type Bits = Int where 0 <= it < 8
pub type Outcome = Int where 0 <= it < 4

// A rule, with a bit for each value that it accepts in each field.
pub data Sketch { first: Bits, second: Bits, outcome: Outcome }

pub const unmatched = 0

pub fn fields() -> List<Values> { [Values.between(0, 2), Values.between(0, 2)] }

pub fn Sketch.rule(self) -> Rule<Int> {
  Rule<Int>.new("{@first}{@second}{@outcome}", [values_of(@first), values_of(@second)], @outcome)
}

// Reads the sketch back from the rule's name.
pub fn sketch_of(rule: Rule<Int>) -> Sketch {
  digits = rule.name.bytes.map(digit => Int(digit) - Int('0'))
  Sketch { first: digits[0], second: digits[1], outcome: digits[2] }
}

fn values_of(bits: Int) -> Values {
  Values.one_of([0, 1, 2].filter(value => has_bit(bits, value)))
}

fn has_bit(bits: Int, value: Int) -> Bool { ((bits >> value) & 1) == 1 }

// The outcome of each input, where input n has n / 3 and n % 3 in its fields.
pub fn outcomes(sketches: [Sketch]) -> List<Int> {
  List.filled_by(input_count, n => {
    for sketch in sketches {
      if has_bit(sketch.first, n / 3) and has_bit(sketch.second, n % 3) {
        return Int(sketch.outcome)
      }
    }

    unmatched
  })
}

// The inputs that get neither their old outcome nor their new one.
pub fn strays(now: [Sketch], current: [Sketch], wanted: [Sketch]) -> List<List<Int>> {
  (actual, before, after) = (outcomes(now), outcomes(current), outcomes(wanted))
  var found = List<List<Int>>()
  for n in 0..input_count {
    if actual[n] != before[n] and actual[n] != after[n] { found.push([n / 3, n % 3]) }
  }

  found
}
