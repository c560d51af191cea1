// Lines a table up with the wanted rules.
import diff
import ../model/rules { Rule, Table }

// A row of the table, one of the wanted rules, or both. `slot` is where it is now, and `position`
// is where it is among the wanted rules.
pub data Entry { rule: Rule<Int>, slot: Int?, position: Int? }

// Merges the two lists, keeping the order of each and sharing as many rules as it can. Between
// shared rules, the old and the new take turns, since a changed rule usually keeps its place.
pub fn align(table: Table<Int>, wanted: Table<Int>) -> List<Entry> {
  var entries = List<Entry>(), leaving = List<Entry>(), arriving = List<Entry>()
  for change in diff.items(table.rules(), wanted.rules()) {
    match change {
      :removed(at) =>
        leaving.push(Entry { rule: table.rows[at].rule, slot: table.rows[at].slot, position: none })
      :added(position) =>
        arriving.push(Entry { rule: wanted.rows[position].rule, slot: none, position })
      :same(at, position) => {
        take_turns(edit entries, replace(edit leaving, []), replace(edit arriving, []))
        entries.push(Entry { rule: table.rows[at].rule, slot: table.rows[at].slot, position })
      }
    }
  }

  take_turns(edit entries, leaving, arriving)
  entries
}

fn take_turns(edit entries: List<Entry>, leaving: [Entry], arriving: [Entry]) {
  for at in 0..max(leaving.size, arriving.size) {
    if at < leaving.size { entries.push(leaving[at]) }
    if at < arriving.size { entries.push(arriving[at]) }
  }
}
