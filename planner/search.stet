// The last resort: a search through every list of current and wanted rules that safe edits can
// reach. It can move a rule anywhere for a while, or bring an old one back. It finishes on small
// tables, and so can tell that there's no plan at all.
import diff
import ../model/rules { Row, Rule, Step, Table }
import ../model/versions { Versions }
import ./layout { Edit }
import ./limits { Limits }
import ./ordering { Draft, order_uncounted }
import ./site { Site }

pub type Verdict = found(List<Edit>) | impossible | gave_up

// A list that has been reached, as positions among the search's rules, and how it was reached.
data Node { list: List<Int>, from: (Int, Edit)? }

type Search {
  limits: Limits,

  // Each rule of the two versions, once, and then from `first_locked` on, each locked row. So a
  // list says which stretch each row is in.
  rules: List<Rule<Int>>,
  first_locked: Int,
  wanted: List<Int>,

  // Whether the rows have to change slots, and so far the table has always been too full for that.
  needs_spare_row: Bool,
  nodes: List<Node> = [],
  seen: Set<List<Int>> = Set(),

  // The nodes to go on from, as (rows still to delete, rules still to insert, node).
  frontier: Heap<(Int, Int, Int)> = Heap(),
}

// Every edit can be undone, so the draft's table can reach all that `start` can. Trying an edit
// uses up as much of the effort as there are rules and spans of values to look through.
pub fn search(
  versions: Versions<Int>,
  start: Table<Int>,
  site: Site,
  draft: Draft,
  effort: Int,
) -> Verdict {
  var state = Search.after(versions, start, site, draft)
  state.run(versions, site.can_replace, effort)
}

fn Search.after(versions: Versions<Int>, start: Table<Int>, site: Site, draft: Draft) -> Search {
  limits = Limits.of(site, start).holding(draft.rows_by_stretch())
  needs_spare_row = draft.edits.is_empty() and site.is_too_full_to_renumber(start)
  Search(versions, draft.table, limits, needs_spare_row)
}

fn Search.new(
  versions: Versions<Int>,
  start: Table<Int>,
  limits: Limits,
  needs_spare_row: Bool,
) -> Search {
  var rules = Set.of(versions.wanted.rules() + versions.current.rules()).keys()
  first_locked = rules.size
  numbers = Map.of_pairs(List.filled_by(rules.size, number => (rules[number], number)))
  var list = start.rows.map(row => numbers[row.rule])
  var wanted = versions.wanted.rows.map(row => numbers[row.rule])
  var at = -1, position = -1
  for stretch in limits.stretches[..limits.locked_count()] {
    (at, position) = (at + stretch.rows + 1, position + stretch.wanted + 1)
    (list[at], wanted[position]) = (rules.size, rules.size)
    rules.push(start.rows[at].rule)
  }

  var state = Search { limits, rules, first_locked, wanted, needs_spare_row }
  state.reach(Node { list, from: none })
  state
}

fn Search.run(edit self, versions: Versions<Int>, can_replace: Bool, effort: Int) -> Verdict {
  capacity = @limits.capacity

  // What a write can put in a slot: nothing, or one of the rules.
  choices = List.filled_by(@first_locked + 1, n => if n == 0 { none } else { some(n - 1) })

  // Deleting each row is always tried, since that settles a full table in which every row is
  // needed.
  span_count = @rules.sum(rule => rule.pattern.fields.sum(values => values.spans.size))
  var tries_left = @nodes[0].list.size + effort / (@rules.size + span_count)
  while @frontier.pop((a, b) => a < b) is some((to_delete, _, node)) {
    table = @table_of(node)
    if @needs_spare_row and table.rows.size < capacity { @restart_from(node) }

    lists = @by_stretch(@nodes[node].list)
    counts = lists.map(own => own.size)
    if @wanted.size + to_delete <= capacity and @has_slots_for_the_rest(lists) {
      rest = order_uncounted(versions, table, @limits.holding(counts))
      if rest.is_finished() and not (@needs_spare_row and rest.edits.is_empty()) {
        return :found(@path_to(node) + rest.edits)
      }
    }

    var stretch = 0
    for slot in 0..=2 * table.rows.size {
      is_taken = table.get(slot) is not none
      if is_taken and @nodes[node].list[slot / 2] >= @first_locked {
        stretch += 1
        continue
      }

      if not is_taken
          and (table.rows.size == capacity or counts[stretch] >= @most_rows_in(stretch)) {
        continue
      }

      allowed = if not is_taken {
        choices[1..]
      } else if can_replace {
        choices[..]
      } else {
        choices[..1]
      }

      for choice in allowed {
        if tries_left == 0 { return :gave_up }
        tries_left -= 1
        @try_write(versions, node, table, slot, choice)
      }
    }
  }

  :impossible
}

fn Search.by_stretch(self, list: [Int]) -> List<List<Int>> {
  list.split_where(number => number >= @first_locked).map(own => copy own)
}

// Whether each stretch has slots for its wanted rules beside its rows that are still to go.
fn Search.has_slots_for_the_rest(self, lists: [List<Int>]) -> Bool {
  for at, wanted in @by_stretch(@wanted) {
    shared = diff.items(lists[at], wanted).count(change => change is :same(_, _))
    if wanted.size + lists[at].size - shared > @limits.stretches[at].slots { return false }
  }

  true
}

// Starts again from a node that has a row to spare, so that every later path passes through it.
fn Search.restart_from(edit self, node: Int) {
  @needs_spare_row = false
  @frontier = Heap()
  @seen = Set.of([@nodes[node].list])
}

// A repeated rule does nothing, so no plan needs more than one at a time in a stretch, beyond those
// that it starts or ends with. Without this limit, a roomy stretch beside a short one would have
// too many lists to ever finish. A lone stretch is only searched if it's short itself.
fn Search.most_rows_in(self, at: Int) -> Int {
  stretch = @limits.stretches[at]
  if @limits.locked_count() == 0 { return stretch.slots }
  min(stretch.slots, max(@first_locked + 1, max(stretch.rows, stretch.wanted)))
}

// Puts a rule in a slot of the node's table, or empties the slot, and keeps the result if it's new
// and safe.
fn Search.try_write(
  edit self,
  versions: Versions<Int>,
  node: Int,
  table: Table<Int>,
  slot: Int,
  choice: Int?,
) {
  step = Step { slot, before: table.get(slot), after: choice.map(number => @rules[number]) }
  at = table.count_above(slot)
  var list = copy @nodes[node].list
  if step.before is not none { _ = list.remove(at) }
  if choice is some(number) { list.insert(at, number) }
  if @seen.has(list) or versions.find_stray_uncounted(table, step) is not none { return }

  change: Edit = match step.after {
    none => :delete(at)
    some(rule) if step.before is none => :insert(at, rule)
    some(rule) => :replace(at, rule)
  }

  @reach(Node { list, from: (node, change) })
}

fn Search.reach(edit self, take node: Node) {
  shared = diff.items(node.list, @wanted).count(change => change is :same(_, _))
  @frontier.push((node.list.size - shared, @wanted.size - shared, @nodes.size), (a, b) => a < b)
  @seen.add(node.list)
  @nodes.push(node)
}

// The rows get the odd slots, so that there's an empty one wherever a rule could be inserted.
fn Search.table_of(self, node: Int) -> Table<Int> {
  list = @nodes[node].list
  rows = List.filled_by(list.size, at => Row { slot: 2 * at + 1, rule: @rules[list[at]] })
  Table.of(rows) catch _ { panic("the slots are all different") }
}

fn Search.path_to(self, end: Int) -> List<Edit> {
  var edits = List<Edit>(), node = end
  while @nodes[node].from is some((previous, change)) {
    edits.push(change)
    node = previous
  }

  edits.reverse()
  edits
}
