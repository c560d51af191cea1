// Finds room when the new rules don't all fit beside the old ones, by making trades. A trade
// inserts the few rules that one old row is waiting for, and then deletes the rows that this frees.
part of ordering

// Chooses and makes an ordering's trades.
type Trader {
  versions: read Versions<Int>,
  most_tries: Int?,
  bottlenecks: Bottlenecks,

  // There's one for each row that's still to go, and for each bottleneck that a trade is behind.
  quotes: Map<Int, Quote> = Map(),
}

// A hasty trader takes any trade that fits, and a careful one shops for the cheapest, which takes
// many times longer but can get by with less room.
type Manner = hasty | careful

// What's known about trading a row away. It holds until an edit touches one of the inputs that got
// in the way, so a row that's stuck isn't tried again and again.
data Quote { price: Price = :at_least(0), obstacles: List<List<Int>> = [] }

// A price is in spare rows. A losing trade frees fewer rows than it needs, in the table or in one
// stretch. One that ran out of a stretch's slots waits until that has more empty ones than it had.
type Price =
  | at_least(Int)
  | losing(needs: Int, frees: Int)
  | no_slot(stretch: TightStretch, empty: Int)

// A trade that's being tried. Its edits are those in the draft's history from `start` on.
data Trade {
  entry: Int,
  start: Int,

  // How many insertions it may take, and how many it has been found to need.
  allowance: Int,
  needs: Int = 0,
  obstacles: List<List<Int>> = [],
}

// Why a trade has to be taken back.
type Setback =
  | too_dear
  | no_slot(TightStretch)
  | behind(bottleneck: Int)
  // A loss may leave too little room for other trades, so it waits until they're done.
  | losing(frees: Int)
  // A bottleneck that's a wanted rule only goes in as part of a row's trade.
  | only_priced

// Trades until the remaining rules fit, no trade does, or the tries or the work run out.
fn Trader.trade_for_room(edit self, edit draft: Draft, manner: Manner, edit work: Work) {
  claim if (old draft).entries.size <= (old draft).capacity and (old draft).tight.is_empty() {
    identical(draft, old draft)
  }

  @bottlenecks.release_all()
  @quotes = Map.of(draft.leaving(), entry => (entry, Quote {}))
  while not draft.has_room_for_the_rest() {
    if work.is_used_up() or (@most_tries is some(most) and draft.tries >= most) { return }
    work.spend(:entry, draft.entries.size)
    var trade = @next_trade(draft, manner) else return
    if @attempt(edit draft, edit trade, manner, edit work) is some(setback) {
      draft.take_back_to(trade.start)
      @requote(draft, trade, setback)
    } else {
      @refresh_quotes(draft, trade)
    }
  }
}

fn Trader.next_trade(self, draft: Draft, manner: Manner) -> Trade? {
  entry = try @cheapest(draft.room())

  // The allowance doubles, so that a dear trade is only worked out once the cheap ones are gone.
  allowance = match @quotes[entry].price {
    :at_least(0) => 0
    :at_least(least) if manner is :careful => min(max(least, 2 * least - 2), draft.room())
    else => draft.room()
  }

  Trade { entry, start: draft.history.size, allowance }
}

// The cheapest trade comes first, and the topmost of those, so that the empty slots travel down the
// table once. Of the losing ones, the one that frees most leaves the most room for the rest.
fn Trader.cheapest(self, room: Int) -> Int? {
  var best: (Bool, Int, Int)? = none
  for entry, quote in @quotes {
    if @bottlenecks.is_holding(entry) { continue }
    (needs, rank) = match quote.price {
      :at_least(least) => (least, (false, least, entry))
      :losing(needs, frees) => (needs, (true, -frees, entry))
      :no_slot(_, _) => continue
    }

    if needs <= room and (best is none or (best is some(lowest) and rank < lowest)) { best = rank }
  }

  best.map(rank => rank.2)
}

// Makes a trade's edits, and returns none if they're to be kept.
fn Trader.attempt(
  edit self,
  edit draft: Draft,
  edit trade: Trade,
  manner: Manner,
  edit work: Work,
) -> Setback? {
  if @free_a_row(edit draft, edit trade, edit work) is some(setback) { return setback }
  if draft.is_wanted(trade.entry) { return :only_priced }

  // The same insertions may have freed other rows.
  for other, quote in @quotes {
    if not draft.is_wanted(other)
        and draft.is_present(other)
        and draft.has_touched(quote, trade.start) {
      _ = draft.try_flip(@versions, other, edit work)
    }
  }

  frees = draft.history.size - trade.start - trade.needs
  is_put_off = manner is :careful
    and (frees < trade.needs or draft.has_lost_slots(trade.start))
    and @quotes[trade.entry].price is :at_least(_)
    and not draft.has_room_for_the_rest()
  if is_put_off { :losing(frees) } else { none }
}

// Works toward deleting the trade's row, and stops once that, or one that's in its way, is deleted.
// It gives up if that would take more insertions than the allowance, or one into a full stretch.
fn Trader.free_a_row(edit self, edit draft: Draft, edit trade: Trade, edit work: Work) -> Setback? {
  var goals: List<Int> = [trade.entry]
  trade.needs = Int(draft.is_wanted(trade.entry))
  if trade.needs > trade.allowance { return :too_dear }
  while goals.last() is some(goal) {
    if draft.is_wanted(goal)
        and draft.tight_stretch_of(goal) is some(stretch)
        and draft.empty_slots(stretch) == 0 {
      return :no_slot(stretch)
    }

    refusal = if @bottlenecks.has(draft, goal) {
      @bottlenecks.retry_flip(edit draft, @versions, goal, edit work)
    } else {
      draft.try_flip(@versions, goal, edit work)
    }

    if refusal is some(stray) {
      work.spend(:entry, draft.entries.size)
      blocker = draft.blocker(stray, goal)
      trade.obstacles.push(stray)
      goals.push(blocker)
      trade.needs += Int(draft.is_wanted(blocker))
      if trade.needs > trade.allowance or work.is_used_up() {
        @bottlenecks.blame(goals[1..])
        return :too_dear
      }

      if @bottlenecks.ahead_of(draft, trade.entry, blocker) is some(known) { return :behind(known) }
    } else if draft.is_wanted(goal) {
      _ = goals.pop()
    } else {
      break
    }
  }

  none
}

// Records what was learned from a trade that has been taken back.
fn Trader.requote(edit self, draft: Draft, take trade: Trade, setback: Setback) {
  price: Price = match setback {
    :too_dear => :at_least(trade.allowance + 1)
    :no_slot(stretch) => :no_slot(stretch, draft.empty_slots(stretch))
    :losing(frees) => :losing(trade.needs, frees)
    :only_priced => return @reopen(trade.entry, trade.needs)
    :behind(bottleneck) => {
      @bottlenecks.hold(trade.entry, bottleneck)
      _ = @quotes.get_or_insert(bottleneck, Quote {})
      @quotes[trade.entry].price
    }
  }

  @quotes[trade.entry] = Quote { price, obstacles: trade.obstacles }
}

// Lets the trades behind a bottleneck go on, now that it's known how much room it needs.
fn Trader.reopen(edit self, bottleneck: Int, needs: Int) {
  @quotes.retain((entry, _) => entry != bottleneck)
  for entry in @bottlenecks.reopen(bottleneck) {
    edit quote = @quotes.get(entry) else continue  // Another trade may have deleted its row.
    if quote.price is :at_least(least) { quote.price = :at_least(max(least, needs)) }
  }
}

// Forgets each quote that a trade which was kept may have made untrue.
fn Trader.refresh_quotes(edit self, draft: Draft, trade: Trade) {
  @quotes[trade.entry] = Quote {}
  @quotes.retain((entry, _) => draft.is_unfinished(entry))
  for entry, edit quote in @quotes {
    has_gained_slots =
      quote.price is :no_slot(stretch, empty) and draft.empty_slots(stretch) > empty
    if has_gained_slots
        or @bottlenecks.is_holding_needlessly(draft, entry)
        or draft.has_touched(quote, trade.start) {
      quote = Quote {}
      @bottlenecks.release(entry)
    }
  }
}

// The first unfinished entry that keeps an input from its new outcome.
fn Draft.blocker(self, stray: [Int], goal: Int) -> Int {
  for at, entry in @entries {
    if at != goal and entry.rule.pattern.matches(stray) and @is_unfinished(at) { return at }
  }

  panic("an input only strays while one of its rows is unfinished")
}

// Whether the edits from `start` on may have cleared one of the quote's obstacles.
fn Draft.has_touched(self, quote: Quote, start: Int) -> Bool {
  @history[start..].any(
    entry => quote.obstacles.any(input => @entries[entry].rule.pattern.matches(input))
  )
}

fn Draft.take_back_to(edit self, start: Int) {
  for entry in reverse @history.split_off(start) { @table.apply(@flip_step(entry)) }
  @edits.truncate(start)
}

fn Draft.room(self) -> Int { @capacity - @table.rows.size }
