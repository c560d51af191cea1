// Times changes that alter or move the catch-all of a large firewall with few spare rows.
import liverules { Blocked, Device, Rule, Table }
import random
import ../firewalls { Action, Surprise, edited, fields, firewall, follow_packets, random_rule }
import ./limit { plan_within_10s }

// The current rules are packed from slot 0. With a `shift`, wanted rule n is given slot n + shift.
data Request {
  current: List<Rule<Action>>,
  wanted: List<Rule<Action>>,
  capacity: Size,
  shift: Size? = none,
}

type Change = edit_some | rewrite

fn Request.new(seed: Int, size: Int, change: Change, capacity: Size) -> Request {
  var rng = random.new(seed)
  current = firewall(edit rng, size, "old")
  wanted = match change {
    :edit_some => edited(edit rng, current, size / 20)
    :rewrite => firewall(edit rng, size, "new")
  }

  Request { current, wanted, capacity }
}

fn Request.with_new_default(take self) -> Request {
  @wanted[@wanted.size - 1].outcome = :forward(98)
  self
}

// Fails unless there's an answer within 10 s. Returns the refusal, if that's the answer.
fn Request.answer(self, title: Str) -> Blocked? {
  device = Device<Action> {
    capacity: @capacity,
    fields: fields(),
    unmatched: :deny,
    last_slot: @shift.map(shift => Size(@capacity + shift)),
  }

  given = List<Size?>.filled_by(@wanted.size, n => @shift.map(shift => Size(n + shift)))
  table = Table.packed(@current)
  start = Clock.monotonic()
  steps = plan_within_10s(title, table, @wanted, device, given) catch Blocked(blocked) {
    Console.print("{title}: {blocked.reason} in {Clock.monotonic() - start}")
    return blocked
  }

  Console.print("{title}: {steps.size} writes in {Clock.monotonic() - start}")
  follow_packets(table, @wanted, steps)
  none
}

fn Request.expect_plan(self, title: Str) {
  if @answer(title) is not none { fail Surprise { what: "{title}: there was no plan" } }
}

fn Request.expect_plan_on_offer(self, blocked: Blocked) {
  capacity = blocked.enough_capacity else fail Surprise { what: "nothing was offered" }
  Request { ..self, capacity }.expect_plan("  with the {capacity} rows on offer")
}

fn Request.expect_plan_or_offer(self, title: Str) {
  if @answer(title) is some(blocked) { @expect_plan_on_offer(blocked) }
}

fn run_one_rule_too_many() {
  var rng = random.new(1)
  current = firewall(edit rng, 1000, "old")
  var wanted = edited(edit rng, current, 50)
  wanted.insert(0, random_rule(edit rng, "extra"))
  request = Request { current, wanted, capacity: 1000 }.with_new_default()
  blocked = request.answer("a new default, and a rule too many")
    else fail Surprise { what: "1,001 rules fitted" }
  if blocked.reason is not :too_many_rules { fail Surprise { what: "the wrong reason was given" } }
  request.expect_plan_on_offer(blocked)
}

// Draws a size, a change, a default, the slots and the spare rows independently.
fn run_drawn(seed: Int) {
  var rng = random.new(seed)
  (change, size) = if rng.chance(0.5) {
    (Change.edit_some, rng.between(500, 1000))
  } else {
    (Change.rewrite, rng.between(150, 300))
  }

  spare = [1, size / 100, size / 10][rng.below(3)]
  var request = Request(seed, size, change, size + spare)
  if rng.chance(0.7) { request = request.with_new_default() }
  if rng.chance(0.5) { request.shift = rng.below(size) }
  request.expect_plan_or_offer("seed {seed}, {change} of {size} with {spare} spare")
}

fn main() {
  for seed in 2..14 { run_drawn(seed) }

  for capacity in [1010, 1001] {
    Request(1, 1000, :edit_some, capacity)
      .with_new_default()
      .expect_plan("15% edited and a new default, in {capacity} rows")
  }

  Request(1, 300, :rewrite, 330)
    .with_new_default()
    .expect_plan_or_offer("300 new rules and a new default")
  run_one_rule_too_many()

  for (capacity, shift) in [(1001, 300), (1100, 300), (1100, 1000)] {
    request = Request { ..Request(1, 1000, :rewrite, capacity), shift }
    request.expect_plan("all new and {shift} slots on, in {capacity} rows")
  }
}
