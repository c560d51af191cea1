// Checks that the limit on the work of hurrying a rule isn't too low, and that effort raises it.
import liverules { plan }
import ./rewrite { Rewrite, Timing }

// These are among the dearest marks that the default effort has to hurry in full.
fn run_default_effort() {
  for (title, request, mark, timing) in [
    ("a new default", Rewrite(:shifted(0), 98), 3, Timing { slot: 5, effect: 5 }),
    ("the same default", Rewrite(:shifted(0), 99), 100, Timing { slot: 7, effect: 7 }),
    ("a new default, in tens", Rewrite(:tens, 98), 999, Timing { slot: 1963, effect: 2867 }),
  ] {
    request.marked(title, mark).expect_no_later_than(timing)
  }
}

// At the default effort, each of these runs out of work before it finds this plan.
fn run_more_effort() {
  for (request, mark, timing) in [
    (Rewrite(:shifted(1000), 98), 500, Timing { slot: 1, effect: 696 }),
    (Rewrite(:shifted(0), 99), 700, Timing { slot: 3174, effect: 3160 }),
  ] {
    given = request.given_slots()
    steps = plan(request.current, request.wanted, request.device, 20_000_000, given, urgent: mark)
    request.timing(steps, mark).expect_no_later_than(timing)
  }
}

fn main() {
  run_default_effort()
  run_more_effort()
}
