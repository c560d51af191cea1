import ../tests/small { Sketch }

type Slot = Int where 0 <= it < 6

fn versions_of(current: [Sketch], wanted: [Sketch]) -> Versions<Int> {
  Versions {
    inputs: Pattern.of(small.fields()),
    unmatched: small.unmatched,
    current: Table.packed(current.map(sketch => sketch.rule())),
    wanted: Table.packed(wanted.map(sketch => sketch.rule())),
  }
}

test "a step is refused exactly when some input would stray" (
  current: List<Sketch>,
  wanted: List<Sketch>,
  writes: List<(Slot, Sketch?)>,
) {
  versions = versions_of(current, wanted)
  var table = copy versions.current
  for (slot, sketch) in writes {
    step = Step { slot, before: table.get(slot), after: sketch.map(each => each.rule()) }
    var next = copy table
    next.apply(step)
    strays = small.strays(next.rules().map(small.sketch_of), current, wanted)
    if versions.stray_after(table, step) is some(input) {
      expect strays.has(input)
    } else {
      expect strays.is_empty()
      table = next
    }
  }
}

test "deleting a rule that's about to change exposes its inputs to a third outcome" {
  (before, after) =
    (Sketch { first: 1, second: 2, outcome: 1 }, Sketch { first: 1, second: 2, outcome: 2 })
  versions = versions_of([before], [after])
  delete = Step { slot: 0, before: before.rule(), after: none }
  expect versions.stray_after(versions.current, delete) == [0, 1].list()
  expect versions.stray_after(versions.current, Step { ..delete, after: after.rule() }) is none
}
