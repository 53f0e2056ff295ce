// Turns a station's load, minute by minute, into the stretches that are drawn and described.
import ../../share/schedule { Schedule }
import ../../share/ticket { Station }

// From minute `from` up to minute `to`, a station has `load` items on it.
pub data Stretch { from: Int, to: Int, load: Int }

// The stretches in which `station` isn't empty.
pub fn busy(schedule: Schedule, station: Station) -> List<Stretch> {
  var found = List<Stretch>()
  for minute in 0..schedule.served {
    load = schedule.load(station, minute)
    if found.last() is some(last) and last.to == minute and last.load == load {
      found[found.size - 1].to += 1
    } else if load > 0 {
      found.push(Stretch { from: minute, to: minute + 1, load })
    }
  }

  found
}

pub fn overfull(schedule: Schedule, station: Station) -> List<Stretch> {
  busy(schedule, station).filter(stretch => schedule.is_overfull(station, stretch.from))
}
