// The span of time in which stock moved that nobody logged.

// It all went later than `after`. Some had gone by `by`, and if it took several trolleys, the last
// had gone by `until`. So a window leaves out `after`, and includes `by` and `until`.
//
// Yet confirmed stock may be sold at `after` itself, since a sale can follow a count of the same
// moment. To keep that stock from a sale, a window has to open `just_after` it.
pub data Window { after: Moment?, by: Moment, until: Moment }

// A Moment counts microseconds, so no record can be dated between these and `at`.
pub fn just_after(at: Moment) -> Moment { at + 1us }
pub fn just_before(at: Moment) -> Moment { at - 1us }

pub fn Window.has(self, at: Moment) -> Bool { @opens_before(at) and at <= @until }

// Whether a report of that time is taken at its word. One at `by` isn't, since it may have been
// logged after the sale or count of that moment which needed its stock.
pub fn Window.has_report_at(self, at: Moment) -> Bool { @opens_before(at) and at < @by }

pub fn Window.opens_before(self, at: Moment) -> Bool { not (@after is some(after) and at <= after) }
