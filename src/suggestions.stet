// Guesses the transfers that nobody logged, from stock that turned up where it shouldn't have been.
import json { Json }
import ./decisions { Cover, Decision }
import ./festival { Festival }
import ./ledger { Discrepancy, Ledger }
import ./records { Quantity }
import ./sendings { Sendings }
import ./transfers { Route, Window }

// Without a limit, a source's counts would take time in the square of their number.
const max_offers_tried = 100

// Why the source is suspected, likeliest first.
pub type Reason = counted_short | usual_supplier | had_stock
pub Reason is Json

pub data Suggestion {
  route: Route,
  quantity: Int,
  window: Window,
  needed: Window,    // It goes by the destination alone, and `window` by the source's counts too.
  shown_at: Moment,  // The first sale or count that it explains.
  reason: Reason,
  explains: List<Discrepancy>,  // The destination's come first.
}

// `confirmed` is the quantity that really moved, or none to dismiss the suggestion.
pub fn Suggestion.decide(self, id: Str, confirmed: Quantity?, assembled: Festival) -> Decision {
  if confirmed is none {
    return Decision(id, @route, @needed, none, assembled.transfers)
  }

  Decision(id, @route, @window, confirmed, assembled.transfers, @cover(assembled))
}

// The stock isn't for an earlier overselling. Nor is it for the sales that may yet turn out to be
// one: those before the source had it, and those that the manager has said it didn't supply.
fn Suggestion.cover(self, assembled: Festival) -> Cover {
  var starts = List<Moment>()
  if assembled.ledger(@route.destination()).last_oversale_before(@shown_at) is some(oversale) {
    starts.push(oversale.at + 1us)
  }

  if assembled.ledger(@route.source()).stocked_at(@quantity, @window.by) is some(at) {
    starts.push(at)
  }

  for standing in assembled.standings {
    other = standing.decision
    if other.rules_out(@route) and other.window.by < @shown_at {
      starts.push(min((other.cover?.until else other.window.until) + 1us, @shown_at))
    }
  }

  Cover { from: starts.max(), until: @needed.until }
}

// Stock that reached a shelf unlogged.
data Need { destination: read Ledger, shown_by: List<Discrepancy>, signs: List<Sign> }

// A sale or a count that showed some of a need. `unmet` is how much still has no suggested source.
// `unmet_onward` adds that of the later signs, as it was when the round began.
data Sign { at: Moment, unmet: Int, unmet_onward: Int = 0 }

// What a need still lacks for some of its signs, and when that would have had to arrive.
data Demand { need: read Need, signs: [Sign], quantity: Int, window: Window }

// The part of it that comes before any sign in one of the `dismissed` windows.
fn Demand.short_of(self, dismissed: [Window]) -> Demand? {
  barred = dismissed.filter_map(window => first_inside(window, @signs)).min() else return self
  quantity = @quantity - @signs[barred].unmet_onward
  if quantity <= 0 { return none }
  window = Window { ..@window, until: @signs[barred - 1].at }
  Demand { need: @need, signs: @signs[..barred], quantity, window }
}

fn first_inside(window: Window, signs: [Sign]) -> Size? {
  first = signs.partition_point(sign => window.after is some(after) and sign.at <= after)
  if window.has((try signs.get(first)).at) { first } else { none }
}

fn Need.window(self) -> Window {
  (first, last) = (@shown_by[0], @shown_by[@shown_by.size - 1])
  @past_overselling(Window { after: first.since, by: first.at, until: last.until })
}

// A trolley from before an earlier overselling is that one's, so its report mustn't be taken for
// this one.
fn Need.past_overselling(self, window: Window) -> Window {
  past = (@destination.last_oversale_before(window.by - 1us) else return window).at + 1us
  Window { ..window, after: max(past, window.after else past) }
}

// Stock that may have left a shelf unlogged: before a count that was short, or since the last one.
data Offer { source: read Ledger, shortage: Discrepancy?, taken: Int = 0 }

fn Offer.after(self) -> Moment? {
  if @shortage is some(shortage) { shortage.since } else { @source.counted_at }
}

// Every need gets a turn at one kind of offer before the next kind. So a shortage of exactly what
// turned up elsewhere is matched before any other need can split it.
type Round = exact_shortages | shortages | uncounted_stock

fn Round.allows(self, offer: Offer, wanted: Int) -> Bool {
  match self {
    :exact_shortages => offer.shortage?.quantity == wanted
    :shortages => offer.shortage is not none
    :uncounted_stock => offer.shortage is none
  }
}

// How each route has been used, and when the manager has ruled it out.
type History {
  assembled: read Festival,
  sendings: Sendings,
  trips: Map<Route, Int>,
  dismissed: Map<Route, List<Window>>,
}

fn History.of(assembled: Festival) -> History {
  var history = History {
    assembled,
    sendings: Sendings.of(assembled.sendings),
    trips: Map(),
    dismissed: Map(),
  }

  for transfer in assembled.transfers { history.trips.increment(transfer.route) }
  for standing in assembled.standings {
    one = standing.decision
    if one.confirmed is none {
      history.dismissed.get_or_insert(one.route, []).push(one.window)
    }
  }

  history
}

pub fn suggest(assembled: Festival) -> List<Suggestion> {
  history = History.of(assembled)
  var needs =
    assembled.ledgers.flat_map(one => needs_of(one)).sorted_by(need => need.shown_by[0].at)
  var offers = Map<Text, List<List<Offer>>>()
  for source in assembled.ledgers {
    offers.get_or_insert(source.shelf.product, []).push(offers_of(source))
  }

  var found = List<Suggestion>()
  for round in Round.all {
    for edit need in needs {
      edit on_offer =
        offers.get(need.shown_by[0].shelf.product) else panic("each shelf makes an offer")
      found.append(need.take_from(edit on_offer, round, history))
    }
  }

  found.sorted_by(suggestion => suggestion.window.by)
}

// What a count finds left over after overselling is taken to be the rest of the same trolley.
fn needs_of(destination: Ledger) -> List<Need> {
  runs = destination.oversales.group_by(one => one.run)
  var needs = List<Need>()
  for index, found in destination.discrepancies {
    signs: List<Sign> = match found.kind {
      :oversold => runs[index].map(one => Sign { at: one.at, unmet: one.quantity })
      :counted_over => [Sign { at: found.at, unmet: found.quantity }]
      :counted_short => continue
    }

    if found.kind == :counted_over
        and needs.last() is some(last)
        and last.shown_by[0].since == found.since {
      edit need = needs[needs.size - 1]
      need.shown_by.push(found)
      need.signs.append(signs)
    } else {
      var shown_by: List<Discrepancy> = [found]
      if run_tied_with(found, destination) is some(run) { shown_by.insert(0, run) }
      needs.push(Need { destination, shown_by, signs })
    }
  }

  needs
}

// An earlier run of overselling that only ended at the moment when `found` began. Stock that's
// there by that moment goes to its sales too.
fn run_tied_with(found: Discrepancy, destination: Ledger) -> Discrepancy? {
  run = destination.discrepancies[(try destination.last_oversale_before(found.at)).run]
  if run.until == found.at and run.since == found.since { run } else { none }
}

// A source that can't have supplied one sign may have been restocked or counted before the next.
fn Need.take_from(
  edit self,
  edit offers: List<List<Offer>>,
  round: Round,
  history: History,
) -> List<Suggestion> {
  // A source that was counted short before an earlier overselling may still have supplied this one.
  var found = List<Suggestion>(), window = Window { ..@window(), after: @shown_by[0].since }
  var wanted = 0, supplied = 0
  for position in reverse 0..@signs.size {
    wanted += @signs[position].unmet
    @signs[position].unmet_onward = wanted
  }

  for position in 0..@signs.size {
    // The last few sales of a run would often add up to a shortage by chance.
    is_tried = position == 0 or round != :exact_shortages
    window.by = @signs[position].at
    while is_tried and wanted > 0 {
      demand = Demand { need: self, signs: @signs[position..], quantity: wanted, window }
      (source, index, suggestion) = best(demand, offers, round, history) else break
      offers[source][index].taken += suggestion.quantity
      wanted -= suggestion.quantity
      supplied += suggestion.quantity
      found.push(suggestion)
    }

    edit sign = @signs[position]
    used = min(supplied, sign.unmet)
    supplied -= used
    sign.unmet -= used
    wanted -= sign.unmet

    // A confirmation covers sales from its window's very start, and this one needs another source.
    window.after = sign.at + 1us
  }

  found
}

// In order of time.
fn offers_of(source: Ledger) -> List<Offer> {
  var offers = List<Offer>()
  for found in source.discrepancies {
    if found.kind == :counted_short { offers.push(Offer { source, shortage: found }) }
  }

  offers.push(Offer { source, shortage: none })
  offers
}

// The range of one source's offers that are worth trying for that window.
fn in_reach(offers: [Offer], window: Window) -> (Int, Int) {
  ended = offers.partition_point(
    offer => offer.shortage is some(shortage)
      and window.after is some(after)
      and shortage.at <= after
  )
  begun = offers.partition_point(offer => not (offer.after() is some(after) and after >= window.by))
  (max(ended, begun - max_offers_tried), begun)
}

// `offers` has a list for each source. Returns the likeliest suggestion, and where its offer is.
fn best(
  whole: Demand,
  offers: [List<Offer>],
  round: Round,
  history: History,
) -> (Int, Int, Suggestion)? {
  var possible = List<(Int, Int, Suggestion)>()
  for source, own in offers {
    (from, to) = (own[0].source.shelf, whole.need.destination.shelf)
    if from == to { continue }

    dismissed = history.dismissed.get(Route.between(from, to)) else []
    demand = whole.short_of(dismissed) else continue
    (first, past) = in_reach(own, demand.window)
    for index in first..past {
      if not round.allows(own[index], demand.quantity) { continue }
      suggestion = meet(demand, own[index], history) else continue

      // A count that was short can put the trolley inside a window that the sales are past.
      if dismissed.any(window => window.has(suggestion.window.by)) { continue }
      possible.push((source, index, suggestion))
    }
  }

  possible.min_by(
    ((_, _, one)) => (Int(one.reason), -one.quantity, -(history.trips.get(one.route) else 0))
  )
}

// The source has to have had the stock at the time.
fn meet(demand: Demand, offer: Offer, history: History) -> Suggestion? {
  window = try window_of(demand.window, offer)
  var available = offer.source.spare_at(window.by)
  if offer.shortage is some(shortage) { available = min(available, shortage.quantity) }
  if available <= offer.taken { return none }

  // Stock can't come back before it has left.
  others = history.sendings.other_stock(
    demand.need.destination.shelf,
    window.by,
    shelf => history.assembled.ledger(shelf).held_at(window.by),
  )
  if others.get(offer.source.shelf) is some(other) { available = min(available, other) }
  quantity = min(demand.quantity, available - offer.taken)
  if quantity <= 0 { return none }

  route = Route.between(offer.source.shelf, demand.need.destination.shelf)
  var explains = demand.need.shown_by.filter(
    found => found.until >= demand.window.by and found.at <= demand.window.until
  )
  var reason: Reason = if history.trips.has(route) { :usual_supplier } else { :had_stock }
  if offer.shortage is some(shortage) {
    explains.push(shortage)
    reason = :counted_short
  }

  Suggestion {
    route,
    quantity,
    window: demand.need.past_overselling(window),
    needed: demand.need.window(),
    shown_at: demand.window.by,
    reason,
    explains,
  }
}

// The trolley has to fit between the counts at both ends.
fn window_of(needed: Window, offer: Offer) -> Window? {
  var window = Window { ..needed, after: offer.after() }
  if offer.shortage is some(shortage) {
    window.by = min(needed.by, shortage.at)
    window.until = min(needed.until, shortage.at)
  }

  if needed.after is some(since) { window.after = max(since, window.after else since) }
  if window.after is some(after) and after >= window.by { return none }
  window
}
