import ./records { Record }
import ./samples { count, crew, delivery, log, sale, trolley }

fn suggested(uploaded: [Record]) -> Text {
  suggest(Festival.of(crew(), uploaded))
    .map(one => "{one.quantity} {one.route.from} to {one.route.to} {one.reason.name}")
    .join(", ")
}

test "what one place oversold and had left is matched with what another is missing" {
  uploaded = log("store", [(0, delivery(500))])
    + log("tent", [(0, count(50)), (90, count(26))])
    + log("bar", [(40, sale(10)), (80, count(14))])
  expect suggested(uploaded) == "24 tent to bar counted_short"
}

test "with no count to go by, the usual supplier comes first" {
  uploaded = log("tent", [(0, delivery(30)), (5, trolley("tent", "bar", 24))])
    + log("store", [(0, delivery(500))])
    + log("bar", [(60, sale(34))])
  expect suggested(uploaded) == "6 tent to bar usual_supplier, 4 store to bar had_stock"
}

test "an exact match isn't split by an earlier need" {
  uploaded = log("store", [(0, count(50)), (90, count(26))])
    + log("tent", [(10, sale(5))])
    + log("bar", [(40, sale(24))])
  expect suggested(uploaded) == "24 store to bar counted_short"
}

test "a place isn't suspected if its records rule it out" {
  stores = [
    log("store", [(0, delivery(50)), (90, count(50))]),  // Nothing is missing.
    log("store", [(50, delivery(50)), (90, count(40))]),  // It had none yet.
    log("store", [(0, delivery(10)), (20, count(0))]),  // It was missing before the bar's count.
    log("store", [(0, delivery(10)), (50, sale(10)), (60, delivery(99))]),  // It sold all it had.
  ]
  for store in stores {
    expect suggested(store + log("bar", [(30, count(0)), (40, sale(10))])) == ""
  }
}

test "the same stock isn't suggested to two places" {
  uploaded =
    log("store", [(0, delivery(12))]) + log("bar", [(10, sale(10))]) + log("tent", [(20, sale(10))])
  expect suggested(uploaded) == "10 store to bar had_stock, 2 store to tent had_stock"
}
