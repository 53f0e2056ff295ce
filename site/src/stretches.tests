import ../../share/schedule { Start }
import ../../share/test_tickets { steak_night }

test "a stretch ends when the load changes, or the station is empty" {
  grill = copy steak_night().stations[0]
  expect busy(Schedule(steak_night(), [5, 0, 0]), grill) == [
    Stretch { from: 0, to: 5, load: 1 },
    Stretch { from: 5, to: 8, load: 2 },
    Stretch { from: 8, to: 11, load: 1 },
  ]
  expect busy(Schedule(steak_night(), [9, 0, 0]), grill)
    == [Stretch { from: 0, to: 8, load: 1 }, Stretch { from: 9, to: 15, load: 1 }]
}

type Early = Start where it <= 12

test "the minutes that are marked are just those that the judge counts" (plan: [Early; 3]) {
  schedule = Schedule(steak_night(), plan.map(start => Start(start)))
  for station in schedule.stations {
    marked =
      overfull(schedule, station).flat_map(it => List.filled_by(it.to - it.from, i => it.from + i))
    expect marked == schedule.overfull_minutes(station)
  }
}
