// A bottleneck is an entry at which many trades run out of room, such as a catch-all that changes
// or moves. The trades behind it are held back until it has had a price of its own worked out, or
// each of them would work that out again.
part of ordering

// A much lower number could lose plans, since one row's insertions can happen to make it cheaper.
const failures_per_bottleneck = 64

type Bottlenecks {
  // For each entry, how many other rows' trades have run out of room while they waited for it.
  failures: List<Int>,

  // The bottleneck that each row's trade last came to. It can take many insertions to get there.
  last_reached: Map<Int, Int> = Map(),

  // For each entry, the bottleneck that its trade is held back for now, if any.
  held_behind: List<Int?>,

  // For each bottleneck, the inputs that have kept it from being flipped.
  strays: Map<Int, Deque<List<Int>>> = Map(),
}

fn Bottlenecks.new(entry_count: Size) -> Bottlenecks {
  Bottlenecks {
    failures: List.filled(entry_count, 0),
    held_behind: List<Int?>.filled(entry_count, none),
  }
}

fn Bottlenecks.has(self, draft: Draft, entry: Int) -> Bool {
  @failures[entry] >= failures_per_bottleneck and draft.is_unfinished(entry)
}

// A trade ran out of room while it waited for these entries.
fn Bottlenecks.blame(edit self, entries: [Int]) {
  for entry in entries { @failures[entry] += 1 }
}

// Notes that an entry's trade has come to this blocker. It returns any bottleneck that the trade is
// now known to lead to.
fn Bottlenecks.ahead_of(edit self, draft: Draft, entry: Int, blocker: Int) -> Int? {
  if @has(draft, blocker) { @last_reached[entry] = blocker }
  if @last_reached.get(entry) is some(known) and @has(draft, known) { known } else { none }
}

fn Bottlenecks.hold(edit self, entry: Int, bottleneck: Int) { @held_behind[entry] = bottleneck }

fn Bottlenecks.is_holding(self, entry: Int) -> Bool { @held_behind[entry] is not none }

// Whether the entry's trade is held back for what's no longer a bottleneck.
fn Bottlenecks.is_holding_needlessly(self, draft: Draft, entry: Int) -> Bool {
  @held_behind[entry] is some(bottleneck) and not @has(draft, bottleneck)
}

fn Bottlenecks.release(edit self, entry: Int) { @held_behind[entry] = none }

fn Bottlenecks.release_all(edit self) {
  for edit bottleneck in @held_behind { bottleneck = none }
}

// Stops treating an entry as a bottleneck, and returns the entries whose trades that releases.
fn Bottlenecks.reopen(edit self, bottleneck: Int) -> List<Int> {
  @failures[bottleneck] = 0
  released = List
    .filled_by(@held_behind.size, entry => entry)
    .filter(entry => @held_behind[entry] == bottleneck)
  for entry in released { @release(entry) }
  released
}

// The same as `Draft.try_flip`, for an entry that's refused over and over. Following the inputs
// that strayed before is far quicker than finding one. They take turns, since the last has usually
// just been dealt with.
fn Bottlenecks.retry_flip(
  edit self,
  edit draft: Draft,
  versions: Versions<Int>,
  entry: Int,
  edit work: Work,
) -> List<Int>? {
  step = draft.flip_step(entry)
  edit known = @strays.get_or_insert(entry, Deque())
  for _ in 0..known.size {
    input = known.pop_front() else panic("no more are taken than there were")
    known.push_back(input)
    work.spend(:entry, draft.table.rows.size)
    if still_strays(versions, draft.table, step, input) {
      draft.tries += 1
      return input
    }
  }

  stray = try draft.try_flip(versions, entry, edit work)
  known.push_back(stray)
  stray
}

// Whether this step, which an input has refused before, would make that input a stray again.
fn still_strays(versions: Versions<Int>, table: Table<Int>, step: Step<Int>, input: [Int]) -> Bool {
  other = table.rows.first_where(row => row.slot != step.slot and row.rule.pattern.matches(input))
  if other is some(row) and row.slot < step.slot { return false }
  outcome = step.after?.outcome else (other?.rule.outcome else versions.unmatched)
  outcome != (versions.current.winner(input)?.rule.outcome else versions.unmatched)
    and outcome != (versions.wanted.winner(input)?.rule.outcome else versions.unmatched)
}
