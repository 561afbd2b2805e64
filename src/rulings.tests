import random
import ./festival { Festival }
import ./records { Record }
import ./samples { Sketch, crew, log, sketched, trolley }
import ./transfers { Transfer }

fn to_the_bar() -> Route { Route { from: "store", to: "bar", product: "lager" } }

fn ruling_on(names: [(Str, Int)], quantity: Quantity? = none) -> Ruling {
  reports = names.map(((device, number)) => Name { device, number })
  Ruling { id: "r", route: to_the_bar(), reports, quantity }
}

test "the earliest of each role stands for it, and a ruling's quantity outranks them all" {
  uploaded = log("store", [(0, trolley("store", "bar", 48, "a"))])
    + log("bar", [(100, trolley("store", "bar", 24, "b")), (200, trolley("store", "bar", 12))])
  (quantity, moved): (Quantity?, Int) = each((none, 24), (30, 30))
  ruled = [ruling_on([("bar", 2), ("store", 1), ("bar", 1)], quantity)]
  [transfer] = Festival.of(crew(), uploaded, [], ruled).transfers else panic("not one trolley")
  expect transfer.quantity() == moved and transfer.is_disputed() == (quantity is none)
  expect transfer.arrived().at == samples.minute(100)
}

// ## Drawn rulings

fn id_of(number: Int) -> Code { Code.of("r-{number}") else panic("not a code") }

fn drawn_times(edit rng: random.Rng) -> Times {
  left = samples.minute(rng.below(300))
  Times { left, arrived: left + 10m * rng.below(5) }
}

// About half of the reports are named, up to three to a ruling.
fn drawn_rulings(listed: [Transfer], edit rng: random.Rng) -> List<Ruling> {
  var made = List<Ruling>()
  for route, on_route in listed.group_by(one => one.route) {
    var names = on_route.flat_map(one => one.all_reports()).map(one => Name.of(one))
    names.retain(_ => rng.below(2) == 0)
    rng.shuffle(edit names)
    while names.size > 0 {
      made.push(Ruling {
        id: id_of(made.size),
        route,
        reports: names.split_off(max(names.size - 1 - rng.below(3), 0)),
        quantity: Quantity.of(rng.below(2) * rng.below(20)),
        times: if rng.below(2) == 0 { drawn_times(edit rng) } else { none },
      })
    }
  }

  made
}

fn names_in(listed: [Transfer]) -> List<Name> {
  listed.flat_map(one => one.all_reports()).map(one => Name.of(one)).sorted()
}

test "ruled reports move once, whatever is uploaded later and in whatever order" (
  earlier: List<Sketch>,
  later: List<Sketch>,
  seed: u32,
) {
  var uploaded = sketched(earlier + later), rng = random.new(seed)
  ruled = drawn_rulings(Festival.of(crew(), uploaded[..earlier.size]).transfers, edit rng)
  assembled = Festival.of(crew(), uploaded, [], ruled)
  expect names_in(assembled.transfers) == names_in(Festival.of(crew(), uploaded).transfers)

  for ruling in ruled {
    own = assembled.transfers.filter(one => one.ruled?.ruling.id == ruling.id)
    expect own.size == 1 and ruling.reports.all(name => names_in(own).has(name))
    expect own[0].quantity() == (ruling.quantity else own[0].quantity())
  }

  rng.shuffle(edit uploaded)
  expect Festival.of(crew(), uploaded, [], ruled) == assembled
}
