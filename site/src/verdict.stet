// Says in words whether a plan is clean, and if not, why.
import icons { Icon }
import ../../share/schedule { Schedule }
import ./stretches

// A few words, such as "1 station overfull, 2 items wait too long".
pub fn summary(schedule: Schedule) -> Text {
  if schedule.is_clean() { return "Clean in {schedule.served} min" }
  (overfull, late) = (schedule.overfull_stations().size, schedule.late_dishes().size)
  var parts = List<Text>()
  if overfull > 0 {
    parts.push("{overfull.with_noun("station", "stations")} overfull")
  }

  if late > 0 {
    parts.push("{late.with_noun("item waits", "items wait")} too long")
  }

  parts.join(", ")
}

pub view Verdict(schedule: Schedule) {
  live is_clean = schedule.is_clean()

  <p class="verdict" class.clean={@is_clean} role="status">
    <Icon name={if @is_clean { icons.circle_check } else { icons.triangle_alert }}/>
    {summary(schedule)}
  </p>
}

pub view Faults(schedule: Schedule) {
  live first_start = schedule.dishes.map(dish => Int(dish.start)).min() else 0

  <ul class="faults">
    for station in schedule.stations {
      for stretch in stretches.overfull(schedule, station) key stretch.from {
        <li>
          <Icon name={icons.flame} class="hot"/>
          "{station.name}: {stretch.load} items from minute {stretch.from} to {stretch.to}, with room for {station.room}."
        </li>
      }
    }
    for dish in schedule.late_dishes() key dish.item.id {
      <li>
        <Icon name={icons.snowflake} class="cold"/>
        "{dish.item.name}: {schedule.wait(dish)} min on the pass, with a limit of {dish.item.can_wait}."
      </li>
    }
    if @first_start > 0 {
      <li>
        <Icon name={icons.hourglass}/>
        "Nothing starts until minute {@first_start}, and that time counts."
      </li>
    }
  </ul>
}
