// Times marks in a complete rewrite of the large firewall, with room for both versions.
import ../firewalls { Surprise }
import ./rewrite { Rewrite, Timing }

// Once the rule's slot is locked, the rules above it have no slots to spare.
fn run_same_slots() {
  request = Rewrite(:shifted(0), 98)
  usual = request.unmarked()
  for mark in [500, 900, 100, 999] {
    request.marked("a new default", mark).expect_no_later_than(request.timing(usual, mark))
  }
}

// The old catch-all is above every new rule, and can only go once most of them are in.
fn run_fresh_slots() {
  request = Rewrite(:shifted(1000), 98)
  usual = request.unmarked()
  for mark in [0, 100, 500, 999] {
    timing = request.marked("a new default in fresh slots", mark)
    timing.expect_no_later_than(Timing { ..request.timing(usual, mark), slot: 1 })
  }
}

fn run_quick(title: Str, request: Rewrite, marks_and_writes: [(Int, Int)]) {
  for (mark, writes) in marks_and_writes {
    request.marked(title, mark).expect_no_later_than(Timing { slot: writes, effect: writes })
  }
}

fn main() {
  run_quick("the same default", Rewrite(:shifted(0), 99), [(500, 62), (900, 50)])
  run_quick("a new default, in tens", Rewrite(:tens, 98), [(0, 3), (500, 27), (900, 20)])
  run_same_slots()
  run_fresh_slots()
}
