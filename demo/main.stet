// Updates a small firewall that stays in use. The first try has no spare slot, and is blocked. The
// second loses its connection partway, and is undone. The third goes through.
import addr
import liverules { Blocked, Device, Row, Rule, Step, Table, Values, plan, undo }

type Action = drop | allow | inspect

// An input is a source address and a port.
fn device_with(capacity: Size) -> Device<Action> {
  Device { capacity, fields: [network("0.0.0.0/0"), any_port()], unmatched: :drop }
}

fn network(cidr: Str) -> Values {
  net = addr.parse_net(cidr) else panic("{cidr} isn't a network")
  :v4(first) = net.first else panic("{cidr} isn't IPv4")
  Values.prefix(first, net.prefix_length, 32)
}

fn any_port() -> Values { Values.between(0, 65_535) }

// This stands in for the call to a real device.
fn send(edit firewall: Table<Action>, steps: [Step<Action>]) {
  for step in steps {
    Console.print("  {step}")
    firewall.apply(step)
  }
}

fn main() {
  guests = Rule<Action>("guests", [network("10.9.0.0/16"), any_port()], :drop)
  office = Rule<Action>("office", [network("10.0.0.0/8"), any_port()], :allow)
  web = Rule<Action>("web", [network("0.0.0.0/0"), Values.one_of([80, 443])], :allow)
  var firewall = Table.of([
    Row { slot: 0, rule: guests },
    Row { slot: 1, rule: office },
    Row { slot: 2, rule: web },
  ])

  // The office's traffic is to be inspected. It mustn't be dropped meanwhile.
  wanted = [guests, Rule { ..office, name: "inspected office", outcome: :inspect }, web]

  _ = plan(firewall, wanted, device_with(3)) catch Blocked(blocked) {
    Console.print("With 3 slots, {blocked}.")
  }

  steps = plan(firewall, wanted, device_with(4))
  Console.print("With 4 slots, it takes {steps.size} writes. The connection drops after two:")
  send(edit firewall, steps[..2])

  Console.print("Undoing those:")
  send(edit firewall, undo(steps[..2]))

  Console.print("Starting again:")
  send(edit firewall, steps)
  Console.print("The table is now {firewall.rules().map(rule => rule.name).join(", ")}.")
}
