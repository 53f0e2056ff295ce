// Says in words whether a plan is clean, and if not, why.
import icons { Icon }
import ../../share/schedule { Schedule }
import ./stretches

// A few words, such as "1 station overfull, 2 items wait too long".
pub fn summary(schedule: Schedule) -> Text {
  if schedule.is_clean() { return "Clean in {schedule.served} min" }
  (overfull, late) = (schedule.overfull_stations().size, schedule.late_items().size)
  early = schedule.early_steps().size
  var parts = List<Text>()
  if overfull > 0 {
    parts.push("{overfull.with_noun("station", "stations")} overfull")
  }

  if early > 0 {
    parts.push("{early.with_noun("step starts", "steps start")} too early")
  }

  if late > 0 {
    parts.push("{late.with_noun("item waits", "items wait")} too long")
  }

  parts.join(", ")
}

pub view Verdict(schedule: Schedule) {
  live is_clean = schedule.is_clean()

  <p class="verdict" class.clean={@is_clean} role="status">
    <Icon name={if @is_clean { icons.circle_check } else { icons.triangle_alert }}/>
    {summary(schedule)}
  </p>
}

pub view Faults(schedule: Schedule) {
  live first_start = schedule.timed_items.map(timed => Int(timed.start)).min() else 0

  <ul class="faults">
    for station in schedule.stations {
      for stretch in stretches.overfull(schedule, station) key stretch.from {
        <li>
          <Icon name={icons.flame} class="hot"/>
          "{station.name}: {stretch.load} items from minute {stretch.from} to {stretch.to}, with room for {station.room}."
        </li>
      }
    }
    for step in schedule.early_steps() key step.item.id {
      for timed in schedule.unready_for(step) key timed.item.id {
        <li>
          <Icon name={icons.fast_forward} class="early"/>
          "{step.item.name}: starts at minute {step.start}, before {timed.item.name} is done at {timed.done()}."
        </li>
      }
    }
    for timed in schedule.late_items() key timed.item.id {
      place: Text = if schedule.next_step(timed) is some(step) {
        "waiting for {step.item.name}"
      } else {
        "on the pass"
      }
      <li>
        <Icon name={icons.snowflake} class="cold"/>
        "{timed.item.name}: {schedule.wait(timed)} min {place}, with a limit of {timed.item.can_wait}."
      </li>
    }
    if @first_start > 0 {
      <li>
        <Icon name={icons.hourglass}/>
        "Nothing starts until minute {@first_start}, and that time counts."
      </li>
    }
  </ul>
}
