// Draws marked rewrites of the large firewall, with room for both versions. Each has to get a plan
// within 10 s, and one that's no worse for its rule. The argument says how many to draw.
import random
import ../firewalls { Surprise }
import ./rewrite { Rewrite, Slots, size }

// The rules, their slots, the default, overwriting and the mark are drawn independently.
fn run_drawn(seed: Int) {
  var rng = random.new(seed)
  slots: Slots = match rng.below(4) {
    0 => :shifted(0)
    1 => :shifted(rng.below(size))
    2 => :shifted(size)
    else => :tens
  }

  default = if rng.chance(0.7) { 98 } else { 99 }
  var request = Rewrite(slots, default, seed)
  request.device.can_replace = rng.chance(0.3)

  // The first rule and the catch-all each have one side with no other rules.
  mark = if rng.chance(0.2) { [0, size - 1][rng.below(2)] } else { rng.below(size) }
  title = "seed {seed}, {slots}, default {default}, can_replace {request.device.can_replace}"
  request.marked(title, mark).expect_no_later_than(request.timing(request.unmarked(), mark))
}

fn main() {
  count = Env.args().first()?.to_int() else fail Surprise { what: "no count was given" }
  for seed in 1..=count { run_drawn(seed) }
}
