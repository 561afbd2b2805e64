// Keeps a confirmation's stock from the sales that it isn't for. If it went to an earlier
// overselling, it would settle that instead, and its own trolley would be suggested again.
//
// The window does most of that, by opening after the earlier overselling. But a window ends at the
// source's count if that was short, which can be before any of the sales. So a confirmation also
// saves a `Cover`, which says when its stock may first be sold.
import ./festival { Festival }
import ./ledger { Ledger }
import ./suggestions { Suggestion }
import ./windows { Window, just_after }

// The earliest that a window may open, if the stock had gone `by` then. A trolley from before an
// earlier overselling is that one's, so its report mustn't be taken for this one.
pub fn earliest_opening(destination: Ledger, by: Moment) -> Moment? {
  // The window has to open before `by`, so it can't leave out a sale from just before that.
  oversale = try destination.last_oversale_before(windows.just_before(by))
  just_after(oversale.at)
}

// Which of the destination's sales a confirmation is for. Its stock may be sold at `from` or later,
// and the last sale that it explained was at `until`. Both can be past the window.
pub data Cover { from: Moment?, until: Moment }

// The stock isn't for an earlier overselling. Nor is it for the sales that may yet turn out to be
// one: those before the source had it, and those that the manager has said it didn't supply.
pub fn Cover.of(suggestion: Suggestion, assembled: Festival) -> Cover {
  (route, shown_at) = (suggestion.route, suggestion.shown_at)
  var starts = List<Moment>()
  if assembled.ledger(route.destination()).last_oversale_before(shown_at) is some(oversale) {
    starts.push(just_after(oversale.at))
  }

  source = assembled.ledger(route.source())
  if source.stocked_at(suggestion.quantity, suggestion.window.by) is some(at) { starts.push(at) }

  for standing in assembled.standings {
    other = standing.decision
    if other.rules_out(route) and other.window.by < shown_at {
      starts.push(min(just_after(other.cover?.until else other.window.until), shown_at))
    }
  }

  Cover { from: starts.max(), until: suggestion.needed.until }
}

// When the stock may first be sold, if the cover holds it back. `arrived` is the time of any report
// that took the confirmation's place.
pub fn first_sale(cover: Cover?, window: Window, arrived: Moment?) -> Moment? {
  from = try cover?.from

  // A report inside the window is taken at its word, unless an earlier overselling is past the
  // window's end. That would take the stock, and bring back what the confirmation explained.
  is_overruled = arrived is some(at) and window.has_report_at(at) and from <= window.by
  if is_overruled { none } else { from }
}
