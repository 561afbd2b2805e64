// The claims only keep a balance's times from being too late, so this expects them exactly.
import /src/samples { count, log, minute, void }

table Handheld | id: Code | place: Code? {
  first        | "bar-1"  | "bar"
  second       | "bar-2"  | "bar"
  runner       | "runner" | none
  stranger     | "tent"   | "tent"
}

// There are few numbers, so that they're often used twice.
type Number = Int where 1 <= it <= 4
type Minutes = Int where 0 <= it <= 9
data Upload { handheld: Handheld, number: Number, minutes: Minutes, voids: Number? }

fn Upload.record(self) -> Record {
  entry = if @voids is some(number) and number < @number { void(number) } else { :check_in }
  log(@handheld.id, [(@minutes, entry)], first: @number)[0]
}

// The latest time before the first gap or conflict, and whether any record lies past that.
fn reach(sent: [Record]) -> (Moment?, Bool) {
  var times = List<Moment>(), number = 1
  loop {
    versions = sent.filter(one => one.number == number)
    record = versions.first() else break
    if sent.all(one => one.entry != void(number)) {
      if versions.any(one => one != record) { break }
      times.push(record.at)
    }

    number += 1
  }

  (times.max(), sent.any(one => one.number >= number))
}

fn plainly_complete_to(devices: [Device], uploaded: [Record]) -> Moment? {
  var awaited = List<Moment>(), finished = List<Moment>()
  for device in devices {
    (reached, is_broken) = reach(uploaded.filter(one => one.device == device.id))
    if is_broken or not device.is_retired {
      awaited.push(try reached)
    } else if reached is some(at) {
      finished.push(at)
    }
  }

  awaited.min() else finished.max()
}

test "a balance is just as current as its handhelds' records" (
  uploads: List<Upload>,
  is_retired: [Bool; 4],
) {
  devices = Handheld.all.map(one => Device {
    id: one.id,
    place: one.place,
    is_retired: is_retired[Int(one)],
  })

  var uploaded = log("bar-1", [(0, count(5))]) + log("runner", [(1, :check_in)])
  for upload in uploads {
    uploaded.push(upload.record())

    // The count was voided.
    balance = balances(Festival.of(devices, uploaded), Filter {}, minute(60)).first() else return

    expect balance.current_to == plainly_complete_to(devices[..2], uploaded)
    expect balance.settled_to == plainly_complete_to(devices[..3], uploaded)
    expect balance.minutes_behind.map(minutes => minute(60 - minutes)) == balance.current_to
  }
}
