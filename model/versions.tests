import ../tests/small { Sketch }
import ./values { Values }

type Slot = Int where 0 <= it < 6

fn versions_of(current: [Sketch], wanted: [Sketch]) -> Versions<Int> {
  Versions {
    inputs: Pattern.of(small.fields()),
    unmatched: small.unmatched,
    current: Table.packed(current.map(sketch => sketch.rule())),
    wanted: Table.packed(wanted.map(sketch => sketch.rule())),
  }
}

test "a step is refused exactly when some input would stray" (
  current: List<Sketch>,
  wanted: List<Sketch>,
  writes: List<(Slot, Sketch?)>,
) {
  versions = versions_of(current, wanted)
  var table = copy versions.current
  for (slot, sketch) in writes {
    step = Step { slot, before: table.get(slot), after: sketch.map(each => each.rule()) }
    var next = copy table
    next.apply(step)
    strays = small.strays(next.rules().map(small.sketch_of), current, wanted)
    if versions.find_stray_uncounted(table, step) is some(input) {
      expect strays.has(input)
    } else {
      expect strays.is_empty()
      table = next
    }
  }
}

test "deleting a rule that's about to change exposes its inputs to a third outcome" {
  (before, after) =
    (Sketch { first: 1, second: 2, outcome: 1 }, Sketch { first: 1, second: 2, outcome: 2 })
  versions = versions_of([before], [after])
  delete = Step { slot: 0, before: before.rule(), after: none }
  expect versions.find_stray_uncounted(versions.current, delete) == [0, 1].list()
  expect versions.find_stray_uncounted(versions.current, Step { ..delete, after: after.rule() })
    is none
}

fn diagonal(count: Int, offset: Int, outcome: Int) -> List<Rule<Int>> {
  List.filled_by(count, n => Rule("", [Values.exactly(n), Values.exactly(n + offset)], outcome))
}

// Each new rule is compared with each old one to see whether the catch-all between them can go.
test "the work for a catch-all grows with the square of the rows, and for another rule it doesn't" {
  count = each(300, 1000)
  all = [Values.between(0, 9999), Values.between(0, 9999)]
  (current, wanted) = (diagonal(count, 0, 1) + [Rule("", all, 2)], diagonal(count, 1, 3))
  versions = Versions {
    inputs: Pattern.of(all),
    unmatched: 0,
    current: Table.packed(current),
    wanted: Table.packed(wanted),
  }

  table = Table.packed(current + wanted)
  var narrow = Work.unlimited(), wide = Work.unlimited()
  _ = versions.find_stray(table, Step { slot: 0, before: current[0], after: none }, edit narrow)
  _ = versions.find_stray(
    table,
    Step { slot: count, before: current[count], after: none },
    edit wide,
  )
  expect count < narrow.spent < 10 * count and wide.spent > count * count
}
