// Guesses the transfers that nobody logged, from stock that turned up where it shouldn't have been.
import json { Json }
import ./covers { Cover }
import ./decisions { Decision }
import ./festival { Festival }
import ./ledger { Discrepancy, Ledger, Shelf }
import ./records { Quantity }
import ./sendings { Sendings }
import ./transfers { Route }
import ./windows { Window, just_after }

// Without a limit, a source's counts would take time in the square of their number.
const max_offers_tried = 100

// Why the source is suspected, likeliest first.
pub type Reason = counted_short | usual_supplier | had_stock
pub Reason is Json

pub data Suggestion {
  route: Route,
  quantity: Int,
  // When it can have gone, by the records of both ends. A confirmation keeps this window.
  window: Window,
  // When the destination needed any of its stock, whatever the source counted. A dismissal keeps
  // this one.
  needed: Window,
  shown_at: Moment,  // The first sale or count that it explains.
  reason: Reason,
  explains: List<Discrepancy>,  // The destination's come first.
}

// `confirmed` is the quantity that really moved, or none to dismiss the suggestion.
pub fn Suggestion.decide(self, id: Str, confirmed: Quantity?, assembled: Festival) -> Decision {
  if confirmed is none {
    return Decision(id, @route, @needed, none, assembled.transfers)
  }

  Decision(id, @route, @window, confirmed, assembled.transfers, Cover.of(self, assembled))
}

// Stock that reached a shelf unlogged.
data Need { destination: read Ledger, shown_by: List<Discrepancy>, signs: List<Sign> }

// A sale or a count that showed some of a need. `unmet` is how much still has no suggested source.
// `unmet_onward` adds that of the later signs, as it was when the round began.
data Sign { at: Moment, unmet: Int, unmet_onward: Int = 0 }

// What a need still lacks for some of its signs. It has to have arrived later than `after`.
data Demand { need: read Need, signs: [Sign], quantity: Int, after: Moment? }

// `wanted` is what the need lacks from the sign at `position` on. The signs before that are for
// another source, so this one's stock is kept from them.
fn Need.demand_from(self, position: Size, wanted: Int) -> Demand {
  after: Moment? = if position == 0 {
    @shown_by[0].since
  } else {
    just_after(@signs[position - 1].at)
  }

  Demand { need: self, signs: @signs[position..], quantity: wanted, after }
}

fn Demand.first_shown(self) -> Moment { @signs[0].at }
fn Demand.last_shown(self) -> Moment { @signs[@signs.size - 1].at }

// The part of it that comes before any sign in one of the `dismissed` windows.
fn Demand.short_of(self, dismissed: [Window]) -> Demand? {
  barred = dismissed.filter_map(window => first_inside(window, @signs)).min() else return self
  quantity = @quantity - @signs[barred].unmet_onward
  if quantity <= 0 { return none }
  Demand { ..self, signs: @signs[..barred], quantity }
}

fn first_inside(window: Window, signs: [Sign]) -> Size? {
  first = signs.partition_point(sign => not window.opens_before(sign.at))
  if window.has((try signs.get(first)).at) { first } else { none }
}

// Stock that may have left a shelf unlogged: before a count that was short, or since the last one.
data Offer { source: read Ledger, shortage: Discrepancy?, taken: Int = 0 }

fn Offer.after(self) -> Moment? {
  if @shortage is some(shortage) { shortage.since } else { @source.counted_at }
}

// Stock that the source was counted short of had left by that count.
fn Offer.gone_by(self, needed: Moment) -> Moment { min(needed, @shortage?.at else needed) }

// Every need gets a turn at one kind of offer before the next kind. So a shortage of exactly what
// turned up elsewhere is matched before any other need can split it.
type Round = exact_shortages | shortages | uncounted_stock

fn Round.allows(self, offer: Offer, wanted: Int) -> Bool {
  match self {
    :exact_shortages => offer.shortage?.quantity == wanted
    :shortages => offer.shortage is not none
    :uncounted_stock => offer.shortage is none
  }
}

// What's known of the festival, as far as it bears on which source is suggested.
type History {
  assembled: read Festival,  // For what each shelf held at the time.
  sendings: Sendings,  // The stock that was sold from before its source booked it out.
  trips: Map<Route, Int>,  // How many trolleys have been reported on each route.
  dismissed: Map<Route, List<Window>>,  // When the manager has ruled each route out.
}

fn History.of(assembled: Festival) -> History {
  var history = History {
    assembled,
    sendings: Sendings.of(assembled.sendings),
    trips: Map(),
    dismissed: Map(),
  }

  for transfer in assembled.transfers { history.trips.increment(transfer.route) }
  for standing in assembled.standings {
    one = standing.decision
    if one.confirmed is none {
      history.dismissed.get_or_insert(one.route, []).push(one.window)
    }
  }

  history
}

pub fn suggest(assembled: Festival) -> List<Suggestion> {
  history = History.of(assembled)
  var needs =
    assembled.ledgers.flat_map(one => needs_of(one)).sorted_by(need => need.shown_by[0].at)
  var offers = Map<Text, List<List<Offer>>>()
  for source in assembled.ledgers {
    offers.get_or_insert(source.shelf.product, []).push(offers_of(source))
  }

  var found = List<Suggestion>()
  for round in Round.all {
    for edit need in needs {
      edit on_offer =
        offers.get(need.shown_by[0].shelf.product) else panic("each shelf makes an offer")
      found.append(need.take_from(edit on_offer, round, history))
    }
  }

  found.sorted_by(suggestion => suggestion.window.by)
}

// What a count finds left over after overselling is taken to be the rest of the same trolley.
fn needs_of(destination: Ledger) -> List<Need> {
  runs = destination.oversales.group_by(one => one.run)
  var needs = List<Need>()
  for index, found in destination.discrepancies {
    signs: List<Sign> = match found.kind {
      :oversold => runs[index].map(one => Sign { at: one.at, unmet: one.quantity })
      :counted_over => [Sign { at: found.at, unmet: found.quantity }]
      :counted_short => continue
    }

    if found.kind == :counted_over
        and needs.last() is some(last)
        and last.shown_by[0].since == found.since {
      edit need = needs[needs.size - 1]
      need.shown_by.push(found)
      need.signs.append(signs)
    } else {
      var shown_by: List<Discrepancy> = [found]
      if run_tied_with(found, destination) is some(run) { shown_by.insert(0, run) }
      needs.push(Need { destination, shown_by, signs })
    }
  }

  needs
}

// An earlier run of overselling that only ended at the moment when `found` began. Stock that's
// there by that moment goes to its sales too.
fn run_tied_with(found: Discrepancy, destination: Ledger) -> Discrepancy? {
  run = destination.discrepancies[(try destination.last_oversale_before(found.at)).run]
  if run.until == found.at and run.since == found.since { run } else { none }
}

// A source that can't have supplied one sign may have been restocked or counted before the next.
fn Need.take_from(
  edit self,
  edit offers: List<List<Offer>>,
  round: Round,
  history: History,
) -> List<Suggestion> {
  var found = List<Suggestion>(), wanted = 0, supplied = 0
  for position in reverse 0..@signs.size {
    wanted += @signs[position].unmet
    @signs[position].unmet_onward = wanted
  }

  for position in 0..@signs.size {
    // The last few sales of a run would often add up to a shortage by chance.
    is_tried = position == 0 or round != :exact_shortages
    while is_tried and wanted > 0 {
      demand = @demand_from(position, wanted)
      (source, index, suggestion) = best(demand, offers, round, history) else break
      offers[source][index].taken += suggestion.quantity
      wanted -= suggestion.quantity
      supplied += suggestion.quantity
      found.push(suggestion)
    }

    edit sign = @signs[position]
    used = min(supplied, sign.unmet)
    supplied -= used
    sign.unmet -= used
    wanted -= sign.unmet
  }

  found
}

// In order of time.
fn offers_of(source: Ledger) -> List<Offer> {
  var offers = List<Offer>()
  for found in source.discrepancies {
    if found.kind == :counted_short { offers.push(Offer { source, shortage: found }) }
  }

  offers.push(Offer { source, shortage: none })
  offers
}

// The range of one source's offers that are worth trying for that demand.
fn in_reach(offers: [Offer], demand: Demand) -> (Int, Int) {
  by = demand.first_shown()
  ended = offers.partition_point(
    offer => offer.shortage is some(shortage)
      and demand.after is some(after)
      and shortage.at <= after
  )
  begun = offers.partition_point(offer => is_before(offer.after(), by))
  (max(ended, begun - max_offers_tried), begun)
}

// How much of a demand the offer at `offers[source][index]` could meet.
data Supply { source: Int, index: Int, demand: Demand, route: Route, quantity: Int, reason: Reason }

// `offers` has a list for each source. Returns the likeliest suggestion, and where its offer is.
fn best(
  whole: Demand,
  offers: [List<Offer>],
  round: Round,
  history: History,
) -> (Int, Int, Suggestion)? {
  var possible = List<Supply>()
  for source, own in offers {
    (from, to) = (own[0].source.shelf, whole.need.destination.shelf)
    if from == to { continue }

    route = Route.between(from, to)
    dismissed = history.dismissed.get(route) else []
    demand = whole.short_of(dismissed) else continue
    (first, past) = in_reach(own, demand)
    for index in first..past {
      offer = own[index]
      if not round.allows(offer, demand.quantity) { continue }
      by = demand.sent_by(offer) else continue
      quantity = min(demand.quantity, offer.available_for(to, by, history))

      // A count that was short can put the trolley inside a window that the sales are past.
      if quantity <= 0 or dismissed.any(window => window.has(by)) { continue }
      possible.push(Supply {
        source,
        index,
        demand,
        route,
        quantity,
        reason: offer.reason(route, history),
      })
    }
  }

  likeliest = try possible.min_by(
    one => (Int(one.reason), -one.quantity, -(history.trips.get(one.route) else 0))
  )
  (source, index) = (likeliest.source, likeliest.index)
  (source, index, Suggestion.of(likeliest, offers[source][index]))
}

// How much of it the source could still have sent to `destination`, just before `at`.
fn Offer.available_for(self, destination: Shelf, at: Moment, history: History) -> Int {
  var available = @source.spare_at(at)
  if @shortage is some(shortage) { available = min(available, shortage.quantity) }
  if available <= @taken { return 0 }

  // Stock can't come back before it has left.
  limits = history.sendings.returnable_to(
    destination,
    at,
    shelf => history.assembled.ledger(shelf).held_at(at),
  )
  if limits.get(@source.shelf) is some(limit) { available = min(available, limit) }
  available - @taken
}

fn Offer.reason(self, route: Route, history: History) -> Reason {
  if @shortage is not none { return :counted_short }
  if history.trips.has(route) { :usual_supplier } else { :had_stock }
}

// ## A suggestion's times

// The latest that the trolley can have left, unless no time suits both ends. An earlier overselling
// rules out no source, since one that was counted short before it may still have supplied this one.
fn Demand.sent_by(self, offer: Offer) -> Moment? {
  by = offer.gone_by(@first_shown())
  if is_before(@after, by) and is_before(offer.after(), by) { by } else { none }
}

fn is_before(opening: Moment?, at: Moment) -> Bool { not (opening is some(after) and after >= at) }

// Each window opens at the latest of the times that the trolley has to follow.
fn Suggestion.of(supply: Supply, offer: Offer) -> Suggestion {
  (demand, need) = (supply.demand, supply.demand.need)
  (shown_at, last_shown) = (demand.first_shown(), demand.last_shown())
  by = offer.gone_by(shown_at)
  window = Window {
    after: latest([demand.after, offer.after(), covers.earliest_opening(need.destination, by)]),
    by,
    until: offer.gone_by(last_shown),
  }

  (first, last) = (need.shown_by[0], need.shown_by[need.shown_by.size - 1])
  needed = Window {
    after: latest([first.since, covers.earliest_opening(need.destination, first.at)]),
    by: first.at,
    until: last.until,
  }

  var explains = need.shown_by.filter(found => found.until >= shown_at and found.at <= last_shown)
  if offer.shortage is some(shortage) { explains.push(shortage) }
  Suggestion {
    route: supply.route,
    quantity: supply.quantity,
    window,
    needed,
    shown_at,
    reason: supply.reason,
    explains,
  }
}

fn latest(times: [Moment?]) -> Moment? { times.filter_map(time => time).max() }
