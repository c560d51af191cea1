// Generates firewalls for the scripts, and follows a sample of packets through a plan.
import liverules { Device, Rule, Step, Table, Values }
import random

pub type Action = deny | allow | forward(Int)

pub data Surprise { what: Text }

// Source, destination, protocol and port.
pub fn fields() -> List<Values> {
  [
    Values.prefix(0, 0, 32),
    Values.prefix(0, 0, 32),
    Values.between(0, 255),
    Values.between(0, 65_535),
  ]
}

// Networks come from one /16, so that many rules overlap.
fn random_network(edit rng: random.Rng, lengths: [Int]) -> Values {
  Values.prefix(0x0a00_0000 + rng.below(1 << 16), lengths[rng.below(lengths.size)], 32)
}

pub fn random_rule(edit rng: random.Rng, name: Str) -> Rule<Action> {
  source = random_network(edit rng, [0, 18, 20, 24, 24, 32])
  destination = random_network(edit rng, [20, 24, 24, 28, 32, 32])
  protocol = if rng.chance(0.2) {
    Values.between(0, 255)
  } else {
    Values.exactly([6, 17][rng.below(2)])
  }

  port = match rng.below(4) {
    0 => Values.between(0, 65_535)
    1 => Values.one_of([80, 443, 8000 + rng.below(10)])
    else => Values.exactly(rng.below(100))
  }

  outcome: Action = match rng.below(3) {
    0 => :deny
    1 => :allow
    else => :forward(rng.below(8))
  }

  Rule(name, [source, destination, protocol, port], outcome)
}

pub fn firewall(edit rng: random.Rng, size: Int, label: Str) -> List<Rule<Action>> {
  List.filled_by(size - 1, n => random_rule(edit rng, "{label} {n}"))
    + [Rule("the rest", fields(), :forward(99))]
}

// Changes, drops and adds rules, above the catch-all.
pub fn edited(
  edit rng: random.Rng,
  take rules: List<Rule<Action>>,
  count: Int,
) -> List<Rule<Action>> {
  for n in 0..count {
    rules[rng.below(rules.size - 1)].outcome = :forward(50)
    _ = rules.remove(rng.below(rules.size - 1))
    rules.insert(rng.below(rules.size - 1), random_rule(edit rng, "added {n}"))
  }

  rules
}

fn outcome(table: Table<Action>, packet: [Int]) -> Action {
  table.winner(packet)?.rule.outcome else :deny
}

pub fn follow_packets(current: Table<Action>, wanted: [Rule<Action>], steps: [Step<Action>]) {
  final = Table.packed(wanted)
  var table = copy current
  for at, step in steps {
    table.apply(step)
    if at % (1 + steps.size / 2000) != 0 { continue }

    packet = (step.before else step.after)?.pattern.lowest() else continue
    if not [outcome(current, packet), outcome(final, packet)].has(outcome(table, packet)) {
      fail Surprise { what: "{packet} strayed at step {at}" }
    }
  }

  if table.rules() != wanted { fail Surprise { what: "the table ended wrong" } }
}

pub fn port_rule(low: Int, high: Int, outcome: Action) -> Rule<Action> {
  Rule("ports {low}-{high}", fields()[..3] + [Values.between(low, high)], outcome)
}

pub fn numbered_device() -> Device<Action> {
  Device<Action> {
    capacity: 1010,
    fields: fields(),
    unmatched: :deny,
    first_slot: 1,
    last_slot: 32_766,
  }
}
