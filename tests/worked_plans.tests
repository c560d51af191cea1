// Worked cases, which use the package as a caller would.
import liverules { Blocked, Device, Invalid, Row, Rule, Step, StuckRow, Table, Values, check, plan }
import ./ports { Action, device_of, mail, port_rule, range_rule, ssh, web, web2 }

test "a table that's already right needs no writes" {
  expect plan(Table.packed([web(), mail()]), [web(), mail()], device_of(2)).is_empty()
  expect plan(Table<Action>.packed([]), [], device_of(0)).is_empty()
}

test "a changed rule goes in before the old one goes out" {
  expect "{plan(Table.packed([web()]), [web2()], device_of(2))}"
    == "[insert web2 at 1, delete web at 0]"
}

test "a rule that's only renamed is written again" {
  expect "{plan(Table.packed([web()]), [Rule { ..web(), name: "www" }], device_of(2))}"
    == "[insert www at 1, delete web at 0]"
}

test "two rules that share a name aren't taken for each other" {
  (http, https) = (web(), range_rule("web", 443, 443, :allow))
  steps = plan(Table.packed([http, https]), [https], device_of(2))
  expect steps == [Step { slot: 0, before: http, after: none }]
}

test "rules that are repeated, hidden or match nothing are kept" {
  nothing = Rule<Action>("nothing", [Values.one_of([])], :deny)
  wanted = [web(), web(), port_rule("hidden", 80, :deny), nothing]
  expect "{plan(Table.packed([web()]), wanted, device_of(4))}"
    == "[insert web at 1, insert hidden at 2, insert nothing at 3]"
}

test "values beyond 32 bits are told apart" {
  device = Device { ..device_of(1), fields: [Values.between(0, (1 << 48) - 1)] }
  current = Table.packed([port_rule("old", 1 << 40)])
  expect "{plan(current, [port_rule("new", (1 << 40) + 1, :deny)], device)}"
    == "[delete old at 0, insert new at 0]"

  _ = plan(current, [port_rule("new", 1 << 40, :deny)], device) catch Blocked(blocked) {
    expect blocked.reason is :impossible
    expect blocked.stuck == [StuckRow { slot: 0, name: "old", input: [1_099_511_627_776] }]
    return
  }

  expect false
}

test "values that the device never sees don't hold a change up" {
  (low, high) = (range_rule("low", 0, 99, :allow), range_rule("high", 50, 199, :inspect))
  device = Device { ..device_of(1), fields: [Values.one_of([0, 199])] }
  expect "{plan(Table.packed([low]), [high], device)}" == "[delete low at 0, insert high at 0]"
  expect plan(Table.packed([low]), [high], device_of(1)) fails Blocked { reason: :impossible, .. }
}

test "a full table first drops a row that it can do without" {
  expect "{plan(Table.packed([web()]), [mail()], device_of(1))}"
    == "[delete web at 0, insert mail at 0]"
}

test "a full table names the rows that block a change" {
  _ = plan(Table.packed([mail(), web()]), [mail(), web2()], device_of(2)) catch Blocked(blocked) {
    expect "{blocked}"
      == "there's no safe plan with just the current and wanted rules; web in slot 1 is still needed for [80]; there's no room for web2; 3 slots and a capacity of 3 would do"
    expect blocked.waiting.map(rule => rule.position) == [1]
    return
  }

  expect false
}

test "a stuck row comes with an input that can arrive, and that needs the row" {
  // Of the row's ports, 0 to 9 never arrive, 10 to 79 are to be dropped, and 80 is to change.
  device = Device { ..device_of(1), fields: [Values.between(10, 65_535)] }
  current = Table.packed([range_rule("low", 0, 80, :allow)])
  _ = plan(current, [web2()], device) catch Blocked(blocked) {
    expect blocked.stuck == [StuckRow { slot: 0, name: "low", input: [80] }]
    return
  }

  expect false
}

fn waiting_for(current: [Rule<Action>], wanted: [Rule<Action>]) -> List<Text> {
  _ = plan(Table.packed(current), wanted, device_of(current.size)) catch Blocked(blocked) {
    return blocked.waiting.map(rule => rule.name)
  }

  []
}

test "every new rule that there's no room for is named, and not one that only lent its room" {
  expect waiting_for([web(), mail()], [web2(), range_rule("new mail", 25, 25, :inspect)])
    == ["web2", "new mail"]

  hidden = range_rule("hidden", 0, 0, :inspect)
  expect waiting_for(
    [range_rule("low", 0, 1, :allow), hidden],
    [hidden, range_rule("one", 1, 1, :inspect)],
  ) == ["one"]
}

test "rules that lent their room are named if they're all that's missing" {
  hidden = [range_rule("zero", 0, 0, :inspect), range_rule("one", 1, 1, :inspect)].list()
  current = [range_rule("low", 0, 2, :allow), range_rule("high", 3, 4, :allow)].list() + hidden
  wanted = hidden + [range_rule("middle", 2, 3, :inspect), range_rule("four", 4, 4, :inspect)]
  expect waiting_for(current, wanted) == ["zero", "one"]
}

test "rules that don't fit are named" {
  _ = plan(Table.packed([mail()]), [mail(), web()], device_of(1)) catch Blocked(blocked) {
    expect "{blocked}"
      == "the wanted rules don't fit; there's no room for web; 2 slots and a capacity of 2 would do"
    return
  }

  expect false
}

test "the slots and the capacity that would do are written alike" {
  (count, slots) = each((1, "1 slot"), (1004, "1004 slots"))
  blocked = Blocked {
    reason: :too_many_rules,
    stuck: [],
    waiting: [],
    enough_capacity: count,
    enough_slots: count,
  }

  expect "{blocked}".ends_with("; {slots} and a capacity of {count} would do")
}

test "a service's slot numbers can go far beyond its capacity" {
  current = Table.of([Row { slot: 100, rule: web() }, Row { slot: 200, rule: mail() }])
  device = Device { ..device_of(3), first_slot: 1, last_slot: 32_766 }
  expect "{plan(current, [web(), ssh(), mail()], device)}" == "[insert ssh at 150]"
}

test "a device with fewer slots than its capacity is limited by its slots" {
  device = Device { ..device_of(10), first_slot: 5, last_slot: 6 }
  current = Table.of([Row { slot: 5, rule: web() }])
  expect "{plan(current, [web2()], device)}" == "[insert web2 at 6, delete web at 5]"
  expect plan(current, [web2(), mail(), web()], device) fails Blocked {
    reason: :too_many_rules,
    enough_capacity: 3,
    ..,
  }

  expect plan(current, [web2()], Device { ..device, last_slot: 5 }) fails Blocked {
    reason: :impossible,
    enough_capacity: 2,
    ..,
  }
}

test "a device that's short of slots is told how many it needs" {
  device = Device { ..device_of(10), last_slot: 0 }
  _ = plan(Table.packed([web()]), [web2()], device) catch Blocked(blocked) {
    expect "{blocked}".ends_with("; 2 slots and a capacity of 2 would do")
    return
  }

  expect false
}

test "a device whose last slot is before its first holds nothing" {
  device = Device { ..device_of(10), first_slot: 5, last_slot: each(0, 4) }
  expect plan(Table<Action>.packed([]), [], device).is_empty()
  expect plan(Table<Action>.packed([]), [web()], device) fails Blocked {
    reason: :too_many_rules,
    ..,
  }
}

test "a huge capacity costs nothing" {
  expect plan(Table.packed([web()]), [web(), mail()], device_of(1 << 56)).size == 1
}

test "a table that the device couldn't hold is refused" {
  expect plan(Table.packed([web(), mail()]), [web()], device_of(1)) fails Invalid.over_capacity(2)
}

test "a search that was cut short doesn't say that there's no plan" {
  current = Table.packed([range_rule("both", 1, 2, :allow)])
  wanted = [range_rule("one", 1, 1, :inspect), range_rule("two", 2, 2, :inspect)]
  expect plan(current, wanted, device_of(2), search_effort: 0) fails Blocked {
    reason: :gave_up,
    ..,
  }

  expect plan(current, wanted, device_of(2)) fails Blocked { reason: :impossible, .. }
}

test "a refusal doesn't deny the plans that write a rule from neither version" {
  (low, high) = (range_rule("low", 1, 2, :allow), range_rule("high", 3, 4, :allow))
  odd = Rule<Action>("odd", [Values.one_of([1, 3])], :inspect)
  even = Rule<Action>("even", [Values.one_of([2, 4])], :inspect)
  stand_in = range_rule("stand-in", 1, 4, :inspect)
  current = Table.packed([low, high])
  check(current, [odd, even], device_of(3), [
    Step { slot: 2, before: none, after: stand_in },
    Step { slot: 0, before: low, after: none },
    Step { slot: 1, before: high, after: none },
    Step { slot: 0, before: none, after: odd },
    Step { slot: 1, before: none, after: even },
    Step { slot: 2, before: stand_in, after: none },
  ])

  _ = plan(current, [odd, even], device_of(3)) catch Blocked(blocked) {
    expect "{blocked}".starts_with("there's no safe plan with just the current and wanted rules;")
    return
  }

  expect false
}

test "with little effort, the capacity that would do is generous but still true" {
  // No old rule can go until all 30 new ones are in, and the 10 others stay.
  (effort, expected) = each((0, 80), (10_000_000, 70))
  others = List.filled_by(10, n => range_rule("other {n}", 1000 + n, 1000 + n, :allow))
  current = Table.packed(
    others + List.filled_by(30, n => range_rule("row {n}", 30 * n, 30 * n + 29, :allow))
  )
  wanted = others + List.filled_by(
    30,
    n => Rule<Action>(
      "column {n}",
      [Values.one_of(List.filled_by(30, row => 30 * row + n))],
      :inspect,
    ),
  )
  _ = plan(current, wanted, device_of(40), effort) catch Blocked(blocked) {
    expect blocked.enough_capacity == expected
    expect not plan(current, wanted, device_of(expected), 0).is_empty()
    return
  }

  expect false
}

test "it takes no effort to see that a full table needs every row" {
  current = Table.packed([mail(), web()])
  expect plan(current, [mail(), web2()], device_of(2), search_effort: 0) fails Blocked {
    reason: :impossible,
    ..,
  }
}

test "the slots end at the largest number that a slot can have" {
  device = Device { ..device_of(1 << 56), first_slot: (1 << 56) - 1 }
  expect plan(Table<Action>.packed([]), [web(), mail()], device).map(step => Int(step.slot))
    == [(1 << 56) - 1, 1 << 56]
}
