// A box around a pattern's first two fields. Planning spends most of its time finding that two
// patterns don't overlap, and their outlines often show that without following any pointers.
import ./values { Values }

// Every row holds one of these, so a larger one would make rows slower to shift.
pub type Outline { first: Side, second: Side }

Outline is Equal

// A field's lowest and highest values, squeezed. A field that's missing or empty has just 0.
data Side { low: u32, high: u32 }

pub fn Outline.of(fields: [Values]) -> Outline {
  claim every input: List<Int> {
    if input.size == fields.size and every at, values in fields { values.holds(input[at]) } {
      result.holds(input)
    }
  }

  Outline { first: Side.of(fields, 0), second: Side.of(fields, 1) }
}

inline fn Side.of(fields: [Values], at: Size) -> Side {
  values = fields.get(at) else return Side { low: 0, high: 0 }
  Side {
    low: squeezed(values.spans.first()?.low else 0),
    high: squeezed(values.spans.last()?.high else 0),
  }
}

// This keeps values in order. Those beyond 32 bits all look alike, and so are compared in full.
fn squeezed(value: Int) -> u32 { u32(value.clamp(0, 0xffff_ffff)) }

pub inline fn Outline.meets(self, other: Outline) -> Bool {
  claim every input: List<Int> {
    if @holds(input) and other.holds(input) { result }
  }

  // Each comparison alone is hard to predict, so they share one branch.
  (@first.slack(other.first) | @second.slack(other.second)) >= 0
}

// This is negative if the sides are apart.
inline fn Side.slack(self, other: Side) -> Int {
  (Int(@high) - Int(other.low)) | (Int(other.high) - Int(@low))
}

pub spec fn Outline.holds(self, input: [Int]) -> Bool {
  @first.low <= squeezed(input.get(0) else 0) <= @first.high
    and @second.low <= squeezed(input.get(1) else 0) <= @second.high
}
