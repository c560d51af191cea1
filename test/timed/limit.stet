// The time limit that the large requests share.
import liverules { Blocked, Device, Rule, Step, Table, plan }
import tasks
import ../firewalls { Action, Surprise }

// Plans at the default effort. It fails with a Surprise unless there's a plan or a refusal in time.
pub fn plan_within_10s(
  title: Str,
  current: Table<Action>,
  wanted: [Rule<Action>],
  device: Device<Action>,
  given: [Size?],
  urgent: Int? = none,
) -> List<Step<Action>> {
  tasks.isolated(
    limits: tasks.Limits { cpu: :total(10s) },
    () => plan(current, wanted, device, given_slots: given, urgent: urgent),
  ) catch e {
    if e is Blocked(blocked) { fail blocked }
    fail Surprise { what: "{title}: {e}" }
  }
}
