// The manager reviews the suggested transfers.
import codec
import error
import json { Json }
import sha256
import server/db { Tx }
import server/http
import server/verbs { Verbs }
import /src/access { Manager }
import /src/codes { Code }
import /src/decisions { Decision }
import /src/festival { Festival }
import /src/records { Quantity }
import /src/rulings { Ruling }
import /src/sharing { Standing }
import /src/storage { DecisionRow }
import /src/suggestions { Reason, Suggestion }
import /src/transfers { Route }
import /src/windows { Window }
import ./stock { DiscrepancyView, Filter, Items }

pub fn add_routes(edit router: http.Router<Text>) {
  router.with(stock.whole_festival(), group => {
    group.read("GET /suggestions", list_suggestions)
    group.write("POST /suggestions/:id/confirm", confirm)
    group.write("POST /suggestions/:id/dismiss", dismiss)
    group.read("GET /decisions", list_decisions)
  })

  router.change("DELETE /decisions/:id", withdraw)
}

// ## Suggestions

// Suggestions aren't stored, so an id is a hash of what the manager was shown. It changes if a
// report arrives on its route, but not as more sales add to the quantity.
fn suggestions_by_id(assembled: Festival) -> Map<Text, Suggestion> {
  decided = Set.of(assembled.standings.map(one => one.decision.id))
  var reported = Map<Route, Text>()
  for transfer in assembled.transfers {
    edit hash = reported.get_or_insert(transfer.route, "")
    hash = short_hash("{hash} {transfer.names().map(name => name.label())}")
  }

  // Suggestions with the same route and time take one chain of hashes in turn.
  var by_id = Map<Text, Suggestion>(), chains = Map<Text, Text>()
  for suggestion in suggestions.suggest(assembled) {
    shown = "{suggestion.route} {suggestion.window.by} {reported.get(suggestion.route) else ""}"
    edit id = chains.get_or_insert(shown, short_hash(shown))
    while decided.has(id) or by_id.has(id) { id = short_hash(id) }
    by_id[id] = suggestion
  }

  by_id
}

fn short_hash(text: Str) -> Text { codec.hex(sha256.sha256(text)[..10]) }

data SuggestionView is Json {
  id: Text,
  from: Code,
  to: Code,
  product: Code,
  quantity: Int,
  window: Window,
  reason: Reason,
  explains: List<DiscrepancyView>,
}

fn list_suggestions(
  manager: Manager,
  request: http.Request,
  filter: Filter,
) -> Items<SuggestionView> {
  assembled = stock.assemble(manager, request)
  var by_id = request.compute(() => suggestions_by_id(assembled))
  by_id.retain((_, one) => filter.allows_route(one.route))
  items = by_id.map((id, one) => SuggestionView {
    id,
    from: one.route.from,
    to: one.route.to,
    product: one.route.product,
    quantity: one.quantity,
    window: one.window,
    reason: one.reason,
    explains: one.explains.map(found => DiscrepancyView.of(found)),
  })

  Items { items }
}

// ## Decisions

// Overselling only shows the least that came, so the manager says what the trolley held.
data Confirmation is Json { quantity: Quantity }

fn confirm(manager: Manager, request: http.Request, id: Code, confirmation: Confirmation) {
  decide(manager, request, id, confirmation.quantity)
}

fn dismiss(manager: Manager, request: http.Request, id: Code) { decide(manager, request, id, none) }

// Assembling a large festival takes longer than a transaction may idle, so that comes first. An
// upload in the meantime does no harm, since the decision treats it as a late report.
fn decide(manager: Manager, request: http.Request, id: Str, confirmed: Quantity?) {
  stored = db.snapshot(tx => storage.load(manager, edit tx))
  proposed = request.compute(() => {
    assembled = stored.assemble()
    by_id = suggestions_by_id(assembled)
    by_id.get(id).map(suggestion => suggestion.decide(id, confirmed, assembled))
  })

  db.transaction(tx => {
    rows = access.lock_decisions(manager, edit tx)
    decided = storage.load_decisions(manager, edit tx)
    if decided.first_where(one => one.id == id) is some(earlier) {
      if earlier.confirmed == confirmed { return }
      fail error.conflict("That was decided otherwise. Withdraw it first.", code: "decided")
    }

    decision = proposed else fail error.new(404, "That isn't suggested now.", code: "not_suggested")
    if decided.any(other => may_overtake(other, decision, stored.decisions)) {
      fail error.conflict("Another decision came first. Try again.", code: "overtaken")
    }

    ruled = storage.load_rulings(manager, edit tx)
    if rulings_about(decision, ruled) != rulings_about(decision, stored.rulings) {
      fail error.conflict("A ruling has just changed. Try again.", code: "overtaken")
    }

    tx.insert(rows, DecisionRow.of(decision))
  })
}

// A decision that was made since the festival was assembled may account for the same stock.
fn may_overtake(other: Decision, decision: Decision, earlier: [Decision]) -> Bool {
  shares_a_shelf(other.route, decision.route) and not earlier.has(other)
}

fn rulings_about(decision: Decision, ruled: [Ruling]) -> List<Ruling> {
  ruled.filter(one => shares_a_shelf(one.route, decision.route))
}

fn shares_a_shelf(a: Route, b: Route) -> Bool {
  a.touches(b.source()) or a.touches(b.destination())
}

fn withdraw(manager: Manager, edit tx: Tx, id: Code) {
  rows = access.lock_decisions(manager, edit tx)
  tx.must_change("delete from {rows} where id = {id}")
}

type Outcome = confirmed | dismissed

data DecisionView is Json {
  id: Text,
  outcome: Outcome,
  from: Code,
  to: Code,
  product: Code,
  window: Window,
  quantity: Quantity?,
  moves: Int,
}

fn list_decisions(manager: Manager, request: http.Request, filter: Filter) -> Items<DecisionView> {
  standings = stock.assemble(manager, request).standings
  wanted = standings.filter(one => filter.allows_route(one.decision.route))
  Items { items: wanted.map(one => DecisionView.of(one)) }
}

fn DecisionView.of(standing: Standing) -> DecisionView {
  decision = standing.decision
  DecisionView {
    id: decision.id,
    outcome: if decision.confirmed is none { :dismissed } else { :confirmed },
    from: decision.route.from,
    to: decision.route.to,
    product: decision.route.product,
    window: decision.window,
    quantity: decision.confirmed,
    moves: standing.moves,
  }
}
