import ./pattern { Pattern }

// Values on each side of those that are squeezed.
const edges: List<Int> = [
  Int.min_value(),
  -2,
  -1,
  0,
  1,
  0xffff_fffe,
  0xffff_ffff,
  0x1_0000_0000,
  Int.max_value(),
]

// A field, as a bit for each of those values.
type Bits = Int where 0 <= it < 512

fn values_of(bits: Bits) -> Values {
  var values = List<Int>()
  for at, edge in edges {
    if ((bits >> at) & 1) == 1 { values.push(edge) }
  }

  Values.one_of(values)
}

test "patterns overlap exactly when each field does" (fields: List<(Bits, Bits)>) {
  a = Pattern.of(fields.map(field => values_of(field.0)))
  b = Pattern.of(fields.map(field => values_of(field.1)))
  expect a.overlaps(b) == fields.all(field => (field.0 & field.1) != 0)
}

test "outlines tell apart patterns that differ in either of the first two fields" {
  at = each(0, 1)
  var a = List.filled(3, Values.between(0, 9)), b = List.filled(3, Values.between(0, 9))
  (a[at], b[at]) = (Values.between(0, 4), Values.between(5, 9))
  expect not Outline.of(a).meets(Outline.of(b)) and not Outline.of(b).meets(Outline.of(a))
}
