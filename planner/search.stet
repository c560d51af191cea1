// The last resort: a search through every list of current and wanted rules that safe edits can
// reach. It can move a rule anywhere for a while, or bring an old one back. It finishes on small
// tables, and so can tell that there's no plan at all.
import diff
import ../model/rules { Row, Rule, Step, Table }
import ../model/versions { Versions }
import ./layout { Edit }
import ./limits { Limits }
import ./ordering { order }
import ./site { Site }

pub type Verdict = found(List<Edit>) | impossible | gave_up

// A list that has been reached, as positions among the search's rules, and how it was reached.
data Node { list: List<Int>, from: (Int, Edit)? }

type Search {
  // Each rule of the two versions, once.
  rules: List<Rule<Int>>,
  wanted: List<Int>,
  nodes: List<Node> = [],
  seen: Set<List<Int>> = Set(),

  // The nodes to go on from, as (rows still to delete, rules still to insert, node).
  frontier: Heap<(Int, Int, Int)> = Heap(),
}

// Every edit can be undone, so whatever the current table can reach, `start` can reach too. Trying
// an edit uses up as much of the effort as there are rules and spans of values to look through.
pub fn search(versions: Versions<Int>, start: Table<Int>, site: Site, effort: Int) -> Verdict {
  var state = Search(versions, start)
  state.run(versions, site, effort)
}

fn Search.new(versions: Versions<Int>, start: Table<Int>) -> Search {
  rules = Set.of(versions.wanted.rules() + versions.current.rules()).keys()
  numbers = Map.of_pairs(List.filled_by(rules.size, number => (rules[number], number)))
  var state = Search { rules, wanted: versions.wanted.rows.map(row => numbers[row.rule]) }
  state.reach(Node { list: start.rows.map(row => numbers[row.rule]), from: none })
  state
}

fn Search.run(edit self, versions: Versions<Int>, site: Site, effort: Int) -> Verdict {
  capacity = site.max_rows()

  // What a write can put in a slot: nothing, or one of the rules.
  choices = List.filled_by(@rules.size + 1, n => if n == 0 { none } else { some(n - 1) })

  // Deleting each row is always tried, since that settles a full table in which every row is
  // needed.
  span_count = @rules.sum(rule => rule.pattern.fields.sum(values => values.spans.size))
  var tries_left = @nodes[0].list.size + effort / (@rules.size + span_count)
  while @frontier.pop((a, b) => a < b) is some((to_delete, _, node)) {
    table = @table_of(node)
    if @wanted.size + to_delete <= capacity {
      rest = order(versions, table, Limits.of(site, versions.current).holding([table.rows.size]))
      if rest.is_finished() { return :found(@path_to(node) + rest.edits) }
    }

    for slot in 0..=2 * table.rows.size {
      is_taken = table.get(slot) is not none
      if not is_taken and table.rows.size == capacity { continue }

      allowed = if not is_taken {
        choices[1..]
      } else if site.can_replace {
        choices[..]
      } else {
        choices[..1]
      }

      for choice in allowed {
        if tries_left == 0 { return :gave_up }
        tries_left -= 1
        @try_write(versions, node, table, slot, choice)
      }
    }
  }

  :impossible
}

// Puts a rule in a slot of the node's table, or empties the slot, and keeps the result if it's new
// and safe.
fn Search.try_write(
  edit self,
  versions: Versions<Int>,
  node: Int,
  table: Table<Int>,
  slot: Int,
  choice: Int?,
) {
  step = Step { slot, before: table.get(slot), after: choice.map(number => @rules[number]) }
  at = table.count_above(slot)
  var list = copy @nodes[node].list
  if step.before is not none { _ = list.remove(at) }
  if choice is some(number) { list.insert(at, number) }
  if @seen.has(list) or versions.stray_after(table, step) is not none { return }

  change: Edit = match step.after {
    none => :delete(at)
    some(rule) if step.before is none => :insert(at, rule)
    some(rule) => :replace(at, rule)
  }

  @reach(Node { list, from: (node, change) })
}

fn Search.reach(edit self, take node: Node) {
  shared = diff.items(node.list, @wanted).count(change => change is :same(_, _))
  @frontier.push((node.list.size - shared, @wanted.size - shared, @nodes.size), (a, b) => a < b)
  @seen.add(node.list)
  @nodes.push(node)
}

// The rows get the odd slots, so that there's an empty one wherever a rule could be inserted.
fn Search.table_of(self, node: Int) -> Table<Int> {
  list = @nodes[node].list
  rows = List.filled_by(list.size, at => Row { slot: 2 * at + 1, rule: @rules[list[at]] })
  Table.of(rows) catch _ { panic("the slots are all different") }
}

fn Search.path_to(self, end: Int) -> List<Edit> {
  var edits = List<Edit>(), node = end
  while @nodes[node].from is some((previous, change)) {
    edits.push(change)
    node = previous
  }

  edits.reverse()
  edits
}
