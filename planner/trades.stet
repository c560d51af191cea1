// Finds room when the new rules don't all fit beside the old ones, by making trades. A trade
// inserts the few rules that one old row is waiting for, and then deletes the rows that this frees.
part of ordering

// What's known about trading a row away. It holds until an edit touches one of the inputs that got
// in the way, so a row that's stuck isn't tried again and again. A trade that's `behind` a
// bottleneck isn't tried until there's room to get past that.
data Quote { price: Price = :at_least(0), obstacles: List<List<Int>> = [], behind: Int? = none }

// An entry at which so many trades have run out of room is a bottleneck, such as a catch-all that
// changes or moves. It gets its own quote, or each row behind it would work out its price again.
// A much lower number could lose plans, since one row's insertions can happen to make it cheaper.
const failures_per_bottleneck = 64

// A price is in spare rows. A losing trade frees fewer rows than it needs, in the table or in one
// stretch. One that ran out of a stretch's slots waits until that has more empty ones than it had.
type Price =
  | at_least(Int)
  | losing(needs: Int, frees: Int)
  | no_slot(stretch: TightStretch, empty: Int)

// How an attempt at a trade ended.
type Attempt = freed(insertions: Int) | too_dear | behind(bottleneck: Int) | no_slot(TightStretch)

// A hasty trader takes any trade that fits, and a careful one shops for the cheapest, which takes
// many times longer but can get by with less room.
type Manner = hasty | careful

// Trades until the remaining rules fit, no trade does, or the tries or the work run out.
fn Draft.trade_for_room(
  edit self,
  versions: Versions<Int>,
  manner: Manner,
  most_tries: Int?,
  edit work: Work,
) {
  claim if @entries.size <= @capacity and @tight.is_empty() { identical(self, old self) }

  var quotes = Map.of(@leaving(), entry => (entry, Quote {}))
  while not @has_room_for_the_rest() {
    if work.is_used_up() or (most_tries is some(most) and @tries >= most) { return }
    work.spend(:entry, @entries.size)
    entry = @best_offer(quotes) else return
    price = quotes[entry].price
    start = @history.size

    // The allowance doubles, so that a dear trade is only worked out once the cheap ones are gone.
    allowance = match price {
      :at_least(0) => 0
      :at_least(least) if manner is :careful => min(max(least, 2 * least - 2), @room())
      else => @room()
    }

    var obstacles = List<List<Int>>()
    attempt = @free_a_row(versions, entry, allowance, edit obstacles, edit work)
    if attempt is :behind(bottleneck) {
      @take_back_to(start)
      quotes[entry] = Quote { price, obstacles, behind: bottleneck }
      _ = quotes.get_or_insert(bottleneck, Quote {})
      continue
    }

    :freed(needs) = attempt else {
      @take_back_to(start)
      next_price: Price = if attempt is :no_slot(stretch) {
        :no_slot(stretch, @empty_slots(stretch))
      } else {
        :at_least(allowance + 1)
      }

      quotes[entry] = Quote { price: next_price, obstacles }
      continue
    }

    // A bottleneck that's a wanted rule only goes in as part of a row's trade.
    if @is_wanted(entry) {
      @take_back_to(start)
      @reopen(entry, needs, edit quotes)
      continue
    }

    for other, quote in quotes {
      if not @is_wanted(other) and @is_present(other) and @has_touched(quote, start) {
        _ = @try_flip(versions, other, edit work)
      }
    }

    // A loss may leave too little room for other trades, so it waits until they're done.
    frees = @history.size - start - needs
    if manner is :careful
        and (frees < needs or @has_lost_slots(start))
        and price is :at_least(_)
        and not @has_room_for_the_rest() {
      @take_back_to(start)
      quotes[entry] = Quote { price: :losing(needs, frees), obstacles }
      continue
    }

    quotes[entry] = Quote {}
    quotes.retain((other, _) => @is_present(other) != @is_wanted(other))
    for _, edit quote in quotes {
      has_gained_slots = quote.price is :no_slot(stretch, empty) and @empty_slots(stretch) > empty
      is_let_through = quote.behind is some(other) and not @is_bottleneck(other)
      if has_gained_slots or is_let_through or @has_touched(quote, start) { quote = Quote {} }
    }
  }
}

// Lets the trades behind a bottleneck go on, now that it's known how much room it needs.
fn Draft.reopen(edit self, bottleneck: Int, needs: Int, edit quotes: Map<Int, Quote>) {
  @failures[bottleneck] = 0
  quotes.retain((entry, _) => entry != bottleneck)
  for _, edit quote in quotes {
    if quote.behind != bottleneck { continue }
    quote.behind = none
    if quote.price is :at_least(least) { quote.price = :at_least(max(least, needs)) }
  }
}

// The cheapest trade comes first, and the topmost of those, so that the empty slots travel down the
// table once. Of the losing ones, the one that frees most leaves the most room for the rest.
fn Draft.best_offer(self, quotes: Map<Int, Quote>) -> Int? {
  var best: (Bool, Int, Int)? = none
  for entry, quote in quotes {
    if quote.behind is not none { continue }
    (needs, rank) = match quote.price {
      :at_least(least) => (least, (false, least, entry))
      :losing(needs, frees) => (needs, (true, -frees, entry))
      :no_slot(_, _) => continue
    }

    if needs <= @room() and (best is none or (best is some(lowest) and rank < lowest)) {
      best = rank
    }
  }

  best.map(rank => rank.2)
}

// Works toward deleting `entry`, and stops once that row, or one that's in its way, is deleted.
// It gives up if that would take more insertions than the allowance, or one into a full stretch.
fn Draft.free_a_row(
  edit self,
  versions: Versions<Int>,
  entry: Int,
  allowance: Int,
  edit obstacles: List<List<Int>>,
  edit work: Work,
) -> Attempt {
  var goals: List<Int> = [entry], insertions = Int(@is_wanted(entry))
  if insertions > allowance { return :too_dear }
  while goals.last() is some(goal) {
    if @is_wanted(goal)
        and @tight_stretch_of(goal) is some(stretch)
        and @empty_slots(stretch) == 0 {
      return :no_slot(stretch)
    }

    refusal = if @is_bottleneck(goal) {
      @retry_flip(versions, goal, edit work)
    } else {
      @try_flip(versions, goal, edit work)
    }

    if refusal is some(stray) {
      work.spend(:entry, @entries.size)
      blocker = @blocker(stray, goal)
      obstacles.push(stray)
      goals.push(blocker)
      insertions += Int(@is_wanted(blocker))
      if insertions > allowance or work.is_used_up() {
        for other in goals[1..] { @failures[other] += 1 }
        return :too_dear
      }

      if @is_bottleneck(blocker) { @last_behind[entry] = blocker }
      if @last_behind.get(entry) is some(known) and @is_bottleneck(known) { return :behind(known) }
    } else if @is_wanted(goal) {
      _ = goals.pop()
    } else {
      break
    }
  }

  :freed(insertions)
}

fn Draft.is_bottleneck(self, entry: Int) -> Bool {
  @failures[entry] >= failures_per_bottleneck and @is_present(entry) != @is_wanted(entry)
}

// The same as `try_flip`, for an entry that's refused over and over. Following the inputs that
// strayed before is far quicker than finding one. They take turns, since the last has usually just
// been dealt with.
fn Draft.retry_flip(edit self, versions: Versions<Int>, entry: Int, edit work: Work) -> List<Int>? {
  step = @flip_step(entry)
  edit known = @strays.get_or_insert(entry, Deque())
  for _ in 0..known.size {
    input = known.pop_front() else panic("no more are taken than there were")
    known.push_back(input)
    work.spend(:entry, @table.rows.size)
    if strays_after(versions, @table, step, input) {
      @tries += 1
      return input
    }
  }

  stray = try @try_flip(versions, entry, edit work)
  @strays[entry].push_back(stray)
  stray
}

fn strays_after(versions: Versions<Int>, table: Table<Int>, step: Step<Int>, input: [Int]) -> Bool {
  other = table.rows.first_where(row => row.slot != step.slot and row.rule.pattern.matches(input))
  if other is some(row) and row.slot < step.slot { return false }
  outcome = step.after?.outcome else (other?.rule.outcome else versions.unmatched)
  outcome != (versions.current.winner(input)?.rule.outcome else versions.unmatched)
    and outcome != (versions.wanted.winner(input)?.rule.outcome else versions.unmatched)
}

// The first entry that keeps an input from its new outcome: a wanted rule that's still to come, or
// an old row that's still to go.
fn Draft.blocker(self, stray: [Int], goal: Int) -> Int {
  for at, entry in @entries {
    if at != goal and entry.rule.pattern.matches(stray) and @is_present(at) != @is_wanted(at) {
      return at
    }
  }

  panic("an input only strays while one of its rows is unfinished")
}

// Whether the edits from `start` on may have cleared one of the quote's obstacles.
fn Draft.has_touched(self, quote: Quote, start: Int) -> Bool {
  @history[start..].any(
    entry => quote.obstacles.any(input => @entries[entry].rule.pattern.matches(input))
  )
}

fn Draft.take_back_to(edit self, start: Int) {
  for entry in reverse @history.split_off(start) { @table.apply(@flip_step(entry)) }
  @edits.truncate(start)
}

fn Draft.room(self) -> Int { @capacity - @table.rows.size }
