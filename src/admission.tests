import ./codes { Code }
import ./records { Entry }
import ./samples { count, delivery, log, minute, sale, trolley, void }

fn refusal_at(place: Code?, entry: Entry, minutes: Int = 0) -> Refusal? {
  places: List<Text> = ["store", "bar", "tent"]
  sent = log("a", [(minutes, entry)], first: 2)
  refusal(sent[0], Device { id: "a", place }, Set.of(places), minute(0))
}

expect refusal_at("bar", sale(1), minutes: each(-100_000, 0, 5)) is none
expect refusal_at("bar", sale(1), minutes: 6) == :in_the_future
expect refusal_at(none, each(sale(1), count(1), delivery(1))) == :needs_a_place
expect refusal_at(none, each(trolley("store", "bar", 1), void(1), Entry.check_in)) is none
expect refusal_at("bar", each(trolley("store", "bar", 1), trolley("bar", "store", 1))) is none
expect refusal_at("bar", each(trolley("x", "bar", 1), trolley("bar", "x", 1))) == :unknown_place
expect refusal_at("bar", trolley("bar", "bar", 1)) == :same_place
expect refusal_at("bar", trolley("store", "tent", 1)) == :not_own_place
expect refusal_at("bar", void(each(2, 3))) == :voids_later_record
