// Chooses when confirmed stock is booked. Its time is only roughly known, and on the wrong side of
// a count it would move twice, or not at all.
//
// The same stock takes four forms, since each step asks something else of it:
// - A `confirmed.Part` has both ends. Reports can split a confirmation into several.
// - A `Move` is a part at one end. Each shelf has its own counts, so each is placed by itself.
// - A `Lot` is a move whose time is just a position among those counts.
// - A `Bundle` is the lots that a count has to take together or not at all.
part proofs/placing, proofs/plans

import ./ledger { Step }
import ./records { Stamp }

// A confirmation's window. `number` tells it from any other with the same one.
pub data Confirmation { number: Size, start: Stamp, end: Stamp }

pub data RoughTime {
  // It's on the same side of each count as this is, unless the counts show otherwise.
  likely: Stamp,
  // Only the counts between these can show that.
  earliest: Stamp,
  latest: Stamp,
  // Between two counts, it's booked as near to this as it can be.
  preferred: Stamp,
  // It's none for a report's excess, and if a report inside the window gives the time.
  confirmation: Confirmation? = none,
  // For an excess whose report is outside the window, the confirmations whose place that took.
  excess_of: List<Confirmation> = [],
}

pub fn RoughTime.exactly(stamp: Stamp) -> RoughTime {
  RoughTime { likely: stamp, earliest: stamp, latest: stamp, preferred: stamp }
}

// `amount` is negative for stock that leaves the shelf.
pub data Move { amount: Int, time: RoughTime }

// When to book each of one shelf's `moves`, given all of its other steps. Each has to go after any
// record that has the same stamp.
pub fn place(moves: [Move], booked: [Step]) -> List<Stamp> {
  proved require are_consistent(moves)
  claim result.size == moves.size and are_well_placed(result, moves, booked)

  var steps =
    booked + moves.map(move => Step { stamp: move.time.likely, change: :moved(move.amount) })
  steps.sort_by(step => step.stamp)
  counts = Counts.of(steps)

  lots = counts.lots(moves)
  bundles = counts.trolleys(moves) + counts.excesses(moves, lots)
  plan = choose_counts(counts.surpluses, lots, bundles)
  stamps = List.filled_by(
    moves.size,
    index => counts.just_before(plan.chosen[index], moves[index].time.preferred),
  )

  prove if ledger.counts_lead(booked) { are_well_placed(stamps, moves, booked) } by {
    sorts_its_counts(steps, booked, likely_steps(moves))
    prove counts.are_apart()
    prove every i, stamp in stamps { counts.position(stamp) == plan.chosen[i] }
    prove every placed: List<Step> {
      if ledger.is_in_order(placed, booked + steps_at(moves, stamps)) {
        plan.is_carried_out_by(placed, counts)
      }
    } by {
      the_ledger_follows_the_plan(plan, counts, moves, lots, stamps, booked, steps, placed)
    }

    prove every placed: List<Step> {
      if have_no_early_or_excess(moves) and plan.is_carried_out_by(placed, counts) {
        none_follows_its_count(placed, moves, stamps)
      }
    } by {
      a_count_keeps_its_trolleys(plan, counts, moves, lots, bundles, stamps, placed)
    }

    prove every likely: List<Step> {
      if ledger.is_in_order(likely, booked + likely_steps(moves)) { identical(likely, steps) }
    } by {
      stable_sorts_agree(likely, steps, booked + likely_steps(moves), (a, b) => a.stamp < b.stamp)
    }
  }

  stamps
}

// ## Times as positions among the counts

// One shelf's counts in order, and how much more than the books each of them found.
type Counts { stamps: List<Stamp> = [], surpluses: List<Int> = [] }

// `steps` are in the order of their stamps, and have the confirmed stock at its likely time.
fn Counts.of(steps: [Step]) -> Counts {
  claim result.stamps == ledger.counts_in(steps).map(step => step.stamp)
  claim result.surpluses == ledger.differences(steps)

  var counts = Counts {}, booked: Int? = none
  for done, step in steps {
    invariant (booked is not none) == ledger.has_books(steps[..done])
      and (booked else 0) == ledger.book_quantity(steps[..done])

    match step.change {
      :moved(amount) => booked = (booked else 0) + amount
      :on_the_way(_) => {}
      :counted(counted) => {
        counts.stamps.push(step.stamp)

        // An opening count has no books to differ from.
        counts.surpluses.push(if booked is some(expected) { counted - expected } else { 0 })
        booked = Int(counted)
      }
    }
  }

  counts
}

fn Counts.next_after(self, stamp: Stamp) -> Size {
  proved require @are_in_order()
  claim result == @position(stamp)

  @stamps.partition_point(count => count <= stamp)
}

// As near to `preferred` as can be, between that count and the one before.
fn Counts.just_before(self, count: Size, preferred: Stamp) -> Stamp {
  claim if @are_apart() and count <= @stamps.size { @position(result) == count }

  var stamp = preferred
  if @stamps.get(count - 1) is some(previous) { stamp = max(stamp, previous) }
  next = @stamps.get(count) else return stamp
  min(stamp, next.just_ahead())
}

// What moves as one: the stock of the confirmation with that number, or the excess that's at that
// position among the moves.
type Stock = confirmed(Size) | excess(Size)

// A move, with the count that comes next after its likely time. It has no `stock` if a report
// inside the window gives that time.
data Lot { amount: Int, likely: Size, stock: Stock? }

fn Counts.lots(self, moves: [Move]) -> List<Lot> {
  proved require @are_in_order()
  claim result.size == moves.size and are_within(@stamps.size, result, [])
  claim every i, lot in result {
    lot.amount == moves[i].amount and lot.likely == @position(moves[i].time.likely)
  }

  claim every accounted: Map<Stock, Size> {
    every count: Int {
      freed_by_confirmed(count, result, accounted) == @freed_by_moves(count, moves, accounted)
    }
  }

  claim every i, lot in result { lot.stock == moves[i].stock(i) }

  List.filled_by(moves.size, index => Lot {
    amount: moves[index].amount,
    likely: @next_after(moves[index].time.likely),
    stock: moves[index].stock(index),
  })
}

fn Move.stock(self, position: Size) -> Stock? {
  if @time.confirmation is some(own) { return :confirmed(own.number) }
  if @time.excess_of.is_empty() { none } else { :excess(position) }
}

// A confirmed trolley, however reports have split it, or else a report's excess. The numbers are
// positions among the counts.
data Bundle {
  stock: Stock,
  amount: Int,
  // The counts in `first..past` may account for it. It's likely to be just before `due`, except
  // that an early report puts `early` of it just before `first`.
  early: Int,
  first: Size,
  due: Size,
  past: Size,
  // All of it could be just before any count from `earliest` to `latest`.
  earliest: Size,
  latest: Size,
  excess_of: List<Stock> = [],
} where (0 <= early <= amount or amount <= early <= 0) and (early == 0 or first < due)

// They take what the confirmed stock leaves of a count's shortage, the largest first.
fn Counts.excesses(self, moves: [Move], lots: [Lot]) -> List<Bundle> {
  proved require @are_in_order()
  proved require every i, lot in lots {
    if lot.stock is some(:excess(position)) { position == i }
  }

  claim are_distinct(result) and every one in result { one.is_excess_among(lots) }
  claim are_within(@stamps.size, [], result)
  claim every accounted: Map<Stock, Size> {
    every count: Int {
      freed_by_bundles(count, result, accounted) + freed_by_confirmed(count, lots, accounted)
        == freed_by_lots(count, lots, accounted)
    }
  }

  var found = List<Bundle>()
  for index, lot in lots {
    invariant are_distinct(found) and every one in found {
      one.is_excess_among(lots) and one.stock is :excess(position) and position < index
    }

    invariant every accounted: Map<Stock, Size> {
      every count: Int {
        freed_by_bundles(count, found, accounted)
            + freed_by_confirmed(count, lots[..index], accounted)
          == freed_by_lots(count, lots[..index], accounted)
      }
    }

    if lot.stock is not some(:excess(_)) { continue }

    time = moves[index].time
    start = time.excess_of.map(one => one.start).min() else panic("an excess has a confirmation")
    found.push(Bundle {
      stock: :excess(index),
      amount: lot.amount,
      early: 0,
      first: @next_after(start),
      due: lot.likely,
      past: @next_after(time.latest) + 1,
      earliest: @next_after(time.earliest),
      latest: @next_after(time.latest),
      excess_of: time.excess_of.map(one => Stock.confirmed(one.number)),
    })
  }

  found.sorted_by(one => -one.amount.abs())
}

// In the order in which they take a count's shortage.
fn Counts.trolleys(self, moves: [Move]) -> List<Bundle> {
  proved require @are_in_order() and are_consistent(moves)
  claim are_distinct(result) and every one in result { one.stock is :confirmed(_) }
  claim are_within(@stamps.size, [], result)
  claim every accounted: Map<Stock, Size> {
    every count: Int {
      freed_by_bundles(count, result, accounted) == @freed_by_moves(count, moves, accounted)
    }
  }

  claim if every move in moves { @position(move.time.likely) > 0 } {
    every one in result { one.follows_first_count() }
  }

  claim every move in moves {
    if move.time.confirmation is some(own) {
      any one in result { @is_trolley_of(one, own, all_of(own, moves)) }
    }
  }

  claim if have_no_early_or_excess(moves) { are_plain(result) }

  groups = by_confirmation(moves, proof_only(self))
  spec unranked = groups
  ranked = groups.sorted_by(
    one => (-one.value.sum(move => move.amount.abs()), one.key.end, one.key.number)
  )
  proof groups_are_trolleys(self, moves, unranked, ranked)
  trolleys = ranked.map(one => @trolley(one.key, one.value))
  proof trolleys_follow_their_groups(self, moves, ranked, trolleys)
  trolleys
}

// A confirmation, and its moves.
type Group = MapEntry<Confirmation, List<Move>>

fn by_confirmation(moves: [Move], counts: ProofOnly<Counts>) -> List<Group> {
  claim counts.are_groups_of(result, moves)

  var stock = Map<Confirmation, List<Move>>()
  for done, move in moves {
    invariant every _, own in stock { own.size > 0 }
    invariant every confirmation: Confirmation {
      identical(
        stock.get(confirmation) else [],
        moves[..done].filter(one => one.time.confirmation == confirmation),
      )
    }

    invariant counts.free_as_much(stock.entry_list(), moves[..done])

    if move.time.confirmation is some(one) { stock.get_or_insert(one, []).push(move) }
  }

  stock.entry_list()
}

fn Counts.trolley(self, confirmation: Confirmation, moves: [Move]) -> Bundle {
  proved require @are_in_order() and are_consistent(moves) and moves.size > 0
  proved require every move in moves { move.time.confirmation == confirmation }
  claim @is_trolley_of(result, confirmation, moves.sum(move => move.amount))
  claim if have_no_early_or_excess(moves) { result.is_plain() }
  claim result.latest <= @stamps.size
  claim every accounted: Map<Stock, Size> {
    every count: Int {
      result.freed(count, accounted) == @freed_by_moves(count, moves, accounted)
    }
  }

  claim if every move in moves { @position(move.time.likely) > 0 } { result.follows_first_count() }

  prove @position(confirmation.start) <= @position(confirmation.end)
  due = @next_after(confirmation.end)
  early = moves.filter(move => @next_after(move.time.likely) < due)
  prove identical(early[..], moves.filter(move => @position(move.time.likely) < due))
  prove every accounted: Map<Stock, Size> {
    every count: Int { @moves_as_one(count, confirmation, moves, accounted) }
  } by {
    a_trolley_moves_as_one(self, count, confirmation, moves, accounted)
  }

  prove (every move in moves { move.amount > 0 }) or every move in moves { move.amount < 0 }
  prove moves.sum(move => move.amount) != 0
  prove if @position(confirmation.start) == 0 {
    every move in early { @position(move.time.likely) == 0 }
  }

  Bundle {
    stock: :confirmed(confirmation.number),
    amount: moves.sum(move => move.amount),
    early: early.sum(move => move.amount),
    first: @next_after(confirmation.start),
    due,
    past: if @stamps.get(due)?.at == confirmation.end.at { due + 1 } else { due },
    earliest: moves.map(move => @next_after(move.time.earliest)).max() else panic("it has a move"),
    latest: moves.map(move => @next_after(move.time.latest)).min() else panic("it has a move"),
  }
}

// ## Choosing a count

// `surpluses` follow the stock as it's moved. `accounted` has the count that accounts for a
// bundle, and `chosen` has the one that each lot goes just before.
type Plan { surpluses: List<Int>, accounted: Map<Stock, Size> = Map(), chosen: List<Size> = [] }

fn choose_counts(surpluses: [Int], lots: [Lot], bundles: [Bundle]) -> Plan {
  proved require are_made_of(bundles, lots)
  claim total(result.surpluses) <= total(surpluses)

  // Those are the surpluses with each lot just before its chosen count.
  claim result.chosen.size == lots.size and result.surpluses.size == surpluses.size
  claim every count in 0..surpluses.size {
    result.surpluses[count] == surpluses[count] + freed(count, lots, result.chosen)
  }

  claim if has_opening_count(surpluses, lots, bundles) {
    every count in result.chosen { count > 0 }
  }

  claim if are_within(surpluses.size, lots, bundles) {
    every count in result.chosen { count <= surpluses.size }
  }

  // All that a count accounts for goes just before that count.
  claim result.keeps_to_its_counts(lots)
  claim if are_plain(bundles) { result.is_settled(bundles) }

  // A report that's dated outside its window shouldn't change what a count accounts for.
  var plan = Plan { surpluses, accounted: accounted_without_reports(surpluses, bundles) }
  for done, bundle in bundles {
    invariant plan.surpluses.size == surpluses.size
    invariant every count in 0..surpluses.size {
      plan.surpluses[count]
        == surpluses[count] + freed_by_bundles(count, bundles[..done], plan.accounted)
    }

    invariant if has_opening_count(surpluses, lots, bundles) { plan.surpluses[0] == 0 }

    if plan.accounted.get(bundle.stock) is some(count) {
      bundle.book_before(count, edit plan.surpluses)
    }
  }

  plan.place_the_rest(lots, bundles)
  if plan.surpluses.sum(one => one.abs()) <= surpluses.sum(one => one.abs()) { return plan }

  // Some stock that a report put ahead of a count had nowhere better to go, so it keeps its part.
  plan = Plan { surpluses }
  plan.place_the_rest(lots, bundles)
  plan
}

// What each count would account for if no report were dated outside its window. So each trolley
// starts at its window's end. An excess has no window of its own, and one that could be elsewhere
// is left out of the surpluses, so that it can't hide a shortage from a trolley.
fn accounted_without_reports(surpluses: [Int], bundles: [Bundle]) -> Map<Stock, Size> {
  proved require are_distinct(bundles)
  claim every _, count in result { count < surpluses.size }
  claim if has_opening_count(surpluses, [], bundles) {
    every _, count in result { count > 0 }
  }

  claim if are_plain(bundles) {
    every count, surplus in surpluses {
      every one in bundles {
        one.is_settled_at(count, surplus + freed_by_bundles(count, bundles, result), result)
      }
    }
  }

  // Stock that's booked after the last count is in no count's surplus.
  after_every_count = surpluses.size
  var plan = Plan { surpluses }, supposed = List<Bundle>(), set_aside = List<Bundle>()
  for done, bundle in bundles {
    invariant plan.surpluses.size == surpluses.size and supposed.size == done
    invariant every i, one in supposed { one.stock == bundles[i].stock }
    invariant if are_plain(bundles) {
      plan.surpluses == surpluses and identical(supposed[..], bundles[..done])
    }

    invariant if has_opening_count(surpluses, [], bundles) {
      has_opening_count(plan.surpluses, [], supposed)
    }

    var due = bundle.due
    if bundle.stock is :excess(_) and bundle.could_be_elsewhere(surpluses) {
      due = after_every_count
      if bundle.due == bundle.latest { set_aside.push(bundle) }
    }

    bundle.book_before(due, edit plan.surpluses)
    supposed.push(Bundle { ..copy bundle, early: 0, due })
  }

  plan.account_for(supposed, set_aside)
  plan.accounted
}

fn Bundle.could_be_elsewhere(self, surpluses: [Int]) -> Bool {
  @due < @latest or surpluses[@earliest..@due].any(surplus => is_out_by(surplus, @amount))
}

fn Plan.place_the_rest(edit self, lots: [Lot], bundles: [Bundle]) {
  proved require are_made_of(bundles, lots) and @chosen.is_empty()
  proved require every _, count in @accounted { count < @surpluses.size }
  claim total(@surpluses) <= total(old @surpluses)
  claim @chosen.size == lots.size and @surpluses.size == (old @surpluses).size
  claim every count in 0..@surpluses.size {
    @surpluses[count] == (old self).unplanned(count, bundles) + freed(count, lots, @chosen)
  }

  claim if has_opening_count(old @surpluses, lots, bundles) and (old self).spares_first_count() {
    every count in @chosen { count > 0 }
  }

  claim if are_within(@surpluses.size, lots, bundles) {
    every count in @chosen { count <= @surpluses.size }
  }

  claim @keeps_to_its_counts(lots)
  claim if (old self).can_be_settled(bundles) { @is_settled(bundles) }

  @account_for(bundles, set_aside: [])
  for index in in_order_of(lots, bundles) {
    invariant @surpluses.size == (old @surpluses).size
      and total(@surpluses) <= total(old @surpluses)
    invariant every count in 0..@surpluses.size {
      @unplanned(count, bundles) == (old self).unplanned(count, bundles)
    }

    invariant if has_opening_count(old @surpluses, lots, bundles)
        and (old self).spares_first_count() {
      @spares_first_count()
    }

    invariant if are_within(@surpluses.size, lots, bundles) {
      every _, count in @accounted { count <= @surpluses.size }
    }

    invariant if (old self).can_be_settled(bundles) { @is_settled(bundles) }

    bundle = bundles[index]
    if not @accounted.has(bundle.stock) and bundle.cross_counts(edit @surpluses) is some(count) {
      @accounted[bundle.stock] = count
    }
  }

  for done, lot in lots {
    invariant @chosen.size == done
    invariant every count: Int {
      freed(count, lots, @chosen) == freed_by_lots(count, lots[..done], @accounted)
    }

    @chosen.push(
      if lot.stock is some(stock) { @accounted.get(stock) else lot.likely } else { lot.likely }
    )
  }
}

// The positions of the bundles, in the order of their first lots.
fn in_order_of(lots: [Lot], bundles: [Bundle]) -> List<Size> {
  var positions = Map<Stock, Size>()
  for index, bundle in bundles { positions[bundle.stock] = index }
  lots.filter_map(lot => positions.swap_remove(try lot.stock))
}

// A count inside a window that's out by a whole bundle shows that it had moved. The counts go in
// order, so that no later one has a say. `set_aside` has excesses that are left out of the
// surpluses, and can't be later than they're due.
fn Plan.account_for(edit self, bundles: [Bundle], set_aside: [Bundle]) {
  proved require are_distinct(bundles)
  proved require every _, count in @accounted { count < @surpluses.size }
  claim total(@surpluses) <= total(old @surpluses)
  claim @surpluses.size == (old @surpluses).size
  claim every _, count in @accounted { count < @surpluses.size }
  claim every count in 0..@surpluses.size {
    @unplanned(count, bundles) == (old self).unplanned(count, bundles)
  }

  claim if has_opening_count(old @surpluses, [], bundles) and (old self).spares_first_count() {
    @spares_first_count()
  }

  claim if (old self).can_be_settled(bundles) { @is_settled(bundles) }

  spec is_new = are_plain(bundles) and @accounted.is_empty()
  spec was_settled = are_plain(bundles) and @is_settled(bundles)
  for count in 0..@surpluses.size {
    // Each count is settled before the next is looked at.
    invariant if is_new {
      @is_settled_before(count, bundles) and every _, other in @accounted { other < count }
    }

    for done, bundle in bundles {
      invariant if was_settled { @is_settled(bundles) }
      invariant if is_new {
        @is_settled_before(count, bundles) and every _, other in @accounted { other <= count }
      }

      invariant if is_new {
        every one in bundles[..done] { one.is_settled_at(count, @surpluses[count], @accounted) }
      }

      if bundle.first <= count < bundle.past
          and bundle.fits(count, @surpluses[count])
          and not @accounted.has(bundle.stock)
          and (bundle.stock is :confirmed(_) or @takes_excess(count, bundle, set_aside)) {
        spec before = self
        bundle.book_before(count, edit @surpluses)
        @accounted[bundle.stock] = count
        prove every other in 0..@surpluses.size {
          @unplanned(other, bundles) == before.unplanned(other, bundles)
        }
      }
    }
  }
}

// An excess only goes with its own trolley, and after any other that's due by then.
fn Plan.takes_excess(self, count: Size, excess: Bundle, set_aside: [Bundle]) -> Bool {
  if not excess.excess_of.any(stock => @accounted.get(stock) == count) { return false }
  ahead = set_aside.filter(
    one => one.due == count and one.stock != excess.stock and not @accounted.has(one.stock)
  )
  excess.fits(count, @surpluses[count] - ahead.sum(one => one.amount))
}

// Whether that count would be out by the whole bundle, if none of it were booked just before.
fn Bundle.fits(self, count: Size, surplus: Int) -> Bool {
  var without = surplus
  if count == @first { without += @early }
  if count == @due { without += @amount - @early }
  is_out_by(without, @amount)
}

fn Bundle.book_before(self, count: Size, edit surpluses: List<Int>) {
  claim surpluses.size == (old surpluses).size
  claim every other in 0..surpluses.size {
    surpluses[other] == (old surpluses)[other] + @frees(other, count)
  }

  shift(edit surpluses, @early, @first, count)
  shift(edit surpluses, @amount - @early, @due, count)
}

// Books `amount` just before the count `to`, instead of `from`. Either can be after every count.
fn shift(edit surpluses: List<Int>, amount: Int, from: Size, to: Size) {
  if from < surpluses.size { surpluses[from] += amount }
  if to < surpluses.size { surpluses[to] -= amount }
}

// Books all of it just before one count, if that brings each count that it affects nearer the books
// by all that moves. Returns that count's position, which is past the end if it's after them all.
fn Bundle.cross_counts(self, edit surpluses: List<Int>) -> Size? {
  // It never makes a count differ from the books by more, or the other way.
  claim surpluses.size == (old surpluses).size
  claim every i in 0..surpluses.size {
    0 <= surpluses[i] <= (old surpluses)[i] or (old surpluses)[i] <= surpluses[i] <= 0
  }

  claim if result is none { surpluses == old surpluses }
  claim if result is some(count) {
    @earliest <= count <= @latest
      and (count >= surpluses.size or (old surpluses)[count] != 0)
      and every i in 0..surpluses.size { surpluses[i] == (old surpluses)[i] + @frees(i, count) }
  }

  for count in @earliest..=@latest {
    early = if count == @first { 0 } else { @early }
    rest = if count == @due { 0 } else { @amount - @early }
    if early + rest != 0
        and has_room(surpluses, count, early + rest)
        and (early == 0 or has_room(surpluses, @first, -early))
        and (rest == 0 or has_room(surpluses, @due, -rest)) {
      @book_before(count, edit surpluses)
      return count
    }
  }

  none
}

// Whether that count is out by at least `amount`. After the last count, anything may have moved.
fn has_room(surpluses: [Int], index: Int, amount: Int) -> Bool {
  surplus = surpluses.get(index) else return true
  is_out_by(surplus, amount)
}

fn is_out_by(surplus: Int, amount: Int) -> Bool {
  if amount > 0 { surplus >= amount } else { surplus <= amount }
}

// ## Terms for the claims

// Confirmed stock is likely to be at one end of its window, and one confirmation's moves all have
// the same window and go the same way.
pub spec fn are_consistent(moves: [Move]) -> Bool {
  every a in moves {
    a.amount != 0 and every b in moves {
      if a.time.confirmation is some(own)
          and b.time.confirmation is some(other)
          and own.number == other.number {
        own == other
          and own.start <= own.end
          and (a.time.likely == own.start or a.time.likely == own.end)
          and (a.amount > 0) == (b.amount > 0)
      }
    }
  }
}

// This holds if each count has a stamp of its own, as it does if no two devices have the same id.
pub spec fn are_well_placed(stamps: [Stamp], moves: [Move], booked: [Step]) -> Bool {
  opaque
  every placed: List<Step> {
    if ledger.counts_lead(booked) and ledger.is_in_order(placed, booked + steps_at(moves, stamps)) {
      differs_no_more(placed, booked + likely_steps(moves))
        and if have_no_early_or_excess(moves) { none_follows_its_count(placed, moves, stamps) }
    }
  }
}

// The counts differ from the books by no more in all than they would with the `other` steps.
spec fn differs_no_more(placed: [Step], other: [Step]) -> Bool {
  every sorted: List<Step> {
    if ledger.is_in_order(sorted, other) {
      total(ledger.differences(placed)) <= total(ledger.differences(sorted))
    }
  }
}

// No count inside a window is left out by the whole trolley, with some of that booked after it.
spec fn none_follows_its_count(placed: [Step], moves: [Move], stamps: [Stamp]) -> Bool {
  every index, count in ledger.counts_in(placed) {
    every i, move in moves {
      if move.time.confirmation is some(own)
          and own.start < count.stamp <= own.end
          and covers(ledger.differences(placed)[index], all_of(own, moves)) {
        stamps.get(i) is some(stamp) and stamp < count.stamp
      }
    }
  }
}

spec fn covers(surplus: Int, amount: Int) -> Bool { 0 < amount <= surplus or surplus <= amount < 0 }

spec fn all_of(confirmation: Confirmation, moves: [Move]) -> Int {
  moves.filter(move => move.time.confirmation == confirmation).sum(move => move.amount)
}

// No report has brought stock forward, or has an excess whose time is in doubt.
spec fn have_no_early_or_excess(moves: [Move]) -> Bool {
  every move in moves {
    match move.time.confirmation {
      some(own) => move.time.likely == own.end
      none => move.time.earliest == move.time.likely
        and move.time.likely == move.time.latest
        and move.time.excess_of.is_empty()
    }
  }
}

pub spec fn steps_at(moves: [Move], stamps: [Stamp]) -> [Step] {
  claim every step in result { step.change is :moved(_) and stamps.has(step.stamp) }

  stamp = stamps.last() else return []
  move = moves.get(stamps.size - 1) else return []
  steps_at(moves, stamps[..stamps.size - 1]) + [Step { stamp, change: :moved(move.amount) }]
}

spec fn likely_steps(moves: [Move]) -> [Step] {
  moves.map(move => Step { stamp: move.time.likely, change: :moved(move.amount) })
}

// How far all of the counts are from the books.
spec fn total(surpluses: [Int]) -> Int { surpluses.sum(one => max(one, -one)) }
