// Turns a station's load, minute by minute, into the stretches that are drawn and described.
import ../../share/schedule { Schedule }
import ../../share/ticket { Station }

// From minute `from` up to minute `to`, a station has `load` items on it.
pub data Stretch { from: Int, to: Int, load: Int }

spec fn Stretch.covers(self, minute: Int) -> Bool { @from <= minute < @to }

// Each stretch lasts a minute or more, and has the station's real load for all of that time.
spec fn are_true(found: [Stretch], schedule: Schedule, station: Station) -> Bool {
  every stretch in found {
    stretch.from < stretch.to and every minute in stretch.from..stretch.to {
      schedule.load(station, minute) == stretch.load
    }
  }
}

// They're in order and don't overlap, and two only touch where the load changes.
spec fn are_apart(found: [Stretch]) -> Bool {
  every j in 0..found.size {
    every i in 0..j {
      found[i].to < found[j].from
        or (found[i].to == found[j].from and found[i].load != found[j].load)
    }
  }
}

// The stretches in which `station` isn't empty.
pub fn busy(schedule: Schedule, station: Station) -> List<Stretch> {
  claim are_true(result, schedule, station) and are_apart(result)
  claim every minute: Int {
    (any stretch in result { stretch.covers(minute) }) == (schedule.load(station, minute) > 0)
  }

  var found = List<Stretch>()
  for minute in 0..schedule.served {
    load = schedule.load(station, minute)
    if found.last() is some(last) and last.to == minute and last.load == load {
      found[found.size - 1].to += 1
    } else if load > 0 {
      found.push(Stretch { from: minute, to: minute + 1, load })
    }
  }

  found
}

// The timeline marks these, and the list of faults has a line for each.
pub fn overfull(schedule: Schedule, station: Station) -> List<Stretch> {
  claim are_true(result, schedule, station) and are_apart(result)
  claim every minute: Int {
    (any stretch in result { stretch.covers(minute) })
      == (schedule.load(station, minute) > station.room)
  }

  busy(schedule, station).filter(stretch => schedule.is_overfull(station, stretch.from))
}

// The marks and the verdict agree: a plan is clean just when nothing is marked or listed.
pub proof fn marks_match_verdict(schedule: Schedule) {
  spec has_no_marks = every station in schedule.stations { overfull(schedule, station).is_empty() }
  claim schedule.is_clean()
    == (has_no_marks and schedule.early_steps().is_empty() and schedule.late_items().is_empty())

  // The verdict counts just the stations that have a mark.
  claim every station in schedule.stations {
    schedule.overfull_stations().has(station) == not overfull(schedule, station).is_empty()
  }
}
