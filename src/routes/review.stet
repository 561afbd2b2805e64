// The manager reviews the suggested transfers.
import codec
import error
import json { Json }
import sha256
import server/db { Tx }
import server/http
import server/verbs { Verbs }
import /src/access { Manager }
import /src/codes { Code }
import /src/decisions { Standing }
import /src/festival { Festival }
import /src/records { Quantity }
import /src/storage { DecisionRow }
import /src/suggestions { Reason, Suggestion }
import /src/transfers { Window }
import ./stock { DiscrepancyView, Filter, Items }

pub fn add_routes(edit router: http.Router<Text>) {
  router.with(stock.whole_festival(), group => {
    group.read("GET /suggestions", list_suggestions)
    group.change("POST /suggestions/:id/confirm", confirm)
    group.change("POST /suggestions/:id/dismiss", dismiss)
    group.read("GET /decisions", list_decisions)
  })

  router.change("DELETE /decisions/:id", withdraw)
}

// ## Suggestions

// Suggestions aren't stored, so an id is a hash of what the manager was shown. It changes if a
// report arrives that could be of the same trolley, but not as more sales add to the quantity.
fn suggestions_by_id(assembled: Festival) -> Map<Text, Suggestion> {
  decided = Set.of(assembled.standings.map(one => one.decision.id))
  var by_id = Map<Text, Suggestion>()
  for suggestion in suggestions.suggest(assembled) {
    known = decisions.known_reports(assembled.transfers, suggestion.route, suggestion.window)
    var id = short_hash("{suggestion.route} {suggestion.window.by} {known}")
    while decided.has(id) or by_id.has(id) { id = short_hash(id) }
    by_id[id] = suggestion
  }

  by_id
}

fn short_hash(text: Str) -> Text { codec.hex(sha256.sha256(text)[..10]) }

data SuggestionView is Json {
  id: Text,
  from: Code,
  to: Code,
  product: Code,
  quantity: Int,
  window: Window,
  reason: Reason,
  explains: List<DiscrepancyView>,
}

fn list_suggestions(
  manager: Manager,
  request: http.Request,
  filter: Filter,
) -> Items<SuggestionView> {
  assembled = stock.assemble(manager, request)
  var by_id = request.compute(() => suggestions_by_id(assembled))
  by_id.retain((_, one) => filter.allows_route(one.route))
  items = by_id.map((id, one) => SuggestionView {
    id,
    from: one.route.from,
    to: one.route.to,
    product: one.route.product,
    quantity: one.quantity,
    window: one.window,
    reason: one.reason,
    explains: one.explains.map(found => DiscrepancyView.of(found)),
  })

  Items { items }
}

// ## Decisions

// Overselling only shows the least that came, so the manager says what the trolley held.
data Confirmation is Json { quantity: Quantity }

fn confirm(manager: Manager, edit tx: Tx, id: Code, confirmation: Confirmation) {
  decide(manager, edit tx, id, confirmation.quantity)
}

fn dismiss(manager: Manager, edit tx: Tx, id: Code) { decide(manager, edit tx, id, none) }

fn decide(manager: Manager, edit tx: Tx, id: Str, confirmed: Quantity?) {
  rows = access.lock_decisions(manager, edit tx)
  if tx.find<DecisionRow>(rows, id) is some(earlier) {
    if earlier.confirmed == confirmed { return }
    fail error.conflict("That was decided otherwise. Withdraw the decision first.", code: "decided")
  }

  assembled = storage.load(manager, edit tx).assemble()
  by_id = suggestions_by_id(assembled)
  suggestion =
    by_id.get(id) else fail error.new(404, "That isn't suggested now.", code: "not_suggested")
  tx.insert(rows, DecisionRow.of(suggestion.decide(id, confirmed, assembled)))
}

fn withdraw(manager: Manager, edit tx: Tx, id: Code) {
  rows = access.lock_decisions(manager, edit tx)
  tx.must_change("delete from {rows} where id = {id}")
}

type Outcome = confirmed | dismissed

data DecisionView is Json {
  id: Text,
  outcome: Outcome,
  from: Code,
  to: Code,
  product: Code,
  window: Window,
  quantity: Quantity?,
  moves: Int,
}

fn list_decisions(manager: Manager, request: http.Request, filter: Filter) -> Items<DecisionView> {
  standings = stock.assemble(manager, request).standings
  wanted = standings.filter(one => filter.allows_route(one.decision.route))
  Items { items: wanted.map(one => DecisionView.of(one)) }
}

fn DecisionView.of(standing: Standing) -> DecisionView {
  decision = standing.decision
  DecisionView {
    id: decision.id,
    outcome: if decision.confirmed is none { :dismissed } else { :confirmed },
    from: decision.route.from,
    to: decision.route.to,
    product: decision.route.product,
    window: decision.window,
    quantity: decision.confirmed,
    moves: standing.moves,
  }
}
