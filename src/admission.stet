// Which records a device may upload. This never looks at its other records, so the answer doesn't
// depend on the order of uploads.
import json { Json }
import ./records { Device, Record }

// A record from the future would make its device look current when it isn't.
const max_clock_lead = 5m

// Postgres stores no time before 4714 BC, and would refuse the whole batch.
const earliest_time = Moment.from_seconds(-210_866_803_200)

pub type Refusal =
  | in_the_future
  | too_old
  | needs_a_place
  | unknown_place
  | same_place
  | not_own_place
  | voids_later_record

pub Refusal is Json

pub fn date_refusal(at: Moment, now: Moment) -> Refusal? {
  if at > now + max_clock_lead { return :in_the_future }
  if at < earliest_time { return :too_old }
  none
}

pub fn refusal(record: Record, device: Device, places: Set<Text>, now: Moment) -> Refusal? {
  claim result is not none or record.at <= now + 5m

  // Postgres can store its time, which starts in 4714 BC, so it can't fail its batch.
  claim result is not none or record.at >= Moment.from_seconds(-210_866_803_200)

  // A place's handheld can't move stock between two others.
  claim if result is none and record.entry is :transfer(load) and device.place is some(own) {
    (load.from == own) != (load.to == own)
  }

  if date_refusal(record.at, now) is some(reason) { return reason }

  match record.entry {
    :delivery(_) | :sale(_) | :count(_) => if device.place is none { return :needs_a_place }
    :transfer(load) => {
      if not places.has(load.from) or not places.has(load.to) { return :unknown_place }
      if load.from == load.to { return :same_place }
      if device.place is some(own) and own != load.from and own != load.to { return :not_own_place }
    }
    :void(void) => if void.record >= record.number { return :voids_later_record }
    :check_in => {}
  }

  none
}
