import ./model/values { Values }

test "undoing makes the opposite writes, last first" {
  (blue, green) = (Rule("blue", [Values.exactly(80)], 1), Rule("green", [Values.exactly(80)], 2))
  steps = [
    Step { slot: 1, before: none, after: green },
    Step { slot: 0, before: blue, after: none },
  ]
  expect "{undo(steps)}" == "[insert blue at 0, delete green at 1]"
  expect "{undo(steps[..1])}" == "[delete green at 1]"
  expect undo(steps[..0]).is_empty()
}
