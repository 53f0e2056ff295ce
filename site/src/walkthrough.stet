// Plays a plan a minute at a time, as it would look from the line: what's called, what's on each
// station, what's resting or between steps, and what's sitting on the pass.
import icons { Icon }
import ../../share/schedule { Schedule, TimedItem }
import ../../share/ticket { Station }

// How long a minute takes when it's played.
const pace = 700ms

pub view Walkthrough(schedule: Schedule) {
  var chosen = 0
  var is_playing = false

  // An edit may have made the plan shorter.
  live minute = min(@chosen, schedule.served)

  task advance {
    run while @is_playing

    while @minute < schedule.served {
      await sleep(pace)
      @chosen = @minute + 1
    }

    @is_playing = false
  }

  fn play_or_pause() {
    if @minute == schedule.served { @chosen = 0 }
    @is_playing = not @is_playing
  }

  <section class="card stack" aria-label="Walk through it">
    <div class="controls">
      <h2>"Walk through it"</h2>
      <button
        class="icon"
        aria-label={if @is_playing { "Pause" } else { "Play" }}
        on.click={play_or_pause()}
      >
        <Icon name={if @is_playing { icons.pause } else { icons.play }}/>
      </button>
      <input
        type="range"
        aria-label="Minute"
        min="0"
        max={schedule.served}
        value={@minute}
        on.input={@chosen = value}
      />
    </div>
    <p class="call" aria-live="polite">
      <b>"Minute {@minute}"</b> " " <span>{call_at(schedule, @minute)}</span>
    </p>
    <div class="kitchen">
      for station in schedule.stations_in_use() {
        <StationNow schedule={schedule} station={station} minute={@minute}/>
      }
      if schedule.timed_items.any(timed => timed.item.rests > 0) {
        <RestingNow schedule={schedule} minute={@minute}/>
      }
      if schedule.timed_items.any(timed => timed.item.goes_into is not none) {
        <BetweenStepsNow schedule={schedule} minute={@minute}/>
      }
      <PassNow schedule={schedule} minute={@minute}/>
    </div>
  </section>
}

fn call_at(schedule: Schedule, minute: Int) -> Text {
  if minute == schedule.served { return "All plates up!" }
  resting = schedule.timed_items.filter(timed => timed.item.rests > 0 and timed.cooked() == minute)
  done = schedule.timed_items.filter(timed => timed.done() == minute)
  plated = done.filter(timed => timed.item.goes_into is none)
  starting = schedule.timed_items.filter(timed => timed.start == minute)
  var calls = List<Text>()
  if not resting.is_empty() { calls.push("{names(resting)} off to rest.") }
  for timed in done {
    step = schedule.next_step(timed) else continue
    calls.push("{timed.item.name} is ready for {step.item.name}.")
  }

  if not plated.is_empty() { calls.push("{names(plated)} to the pass.") }
  if not starting.is_empty() { calls.push("Fire {names(starting)}.") }
  calls.join(" ")
}

fn names(timed_items: [TimedItem]) -> Text { timed_items.map(timed => timed.item.name).join(", ") }

view StationNow(schedule: Schedule, station: Station, minute: Int) {
  live cooking = schedule.timed_items.filter(timed => timed.is_on(station, minute))

  <div class="place" class.crowded={schedule.is_overfull(station, minute)}>
    <h3>{station.name} " " <small>"{@cooking.size}/{station.room}"</small></h3>
    <ul>
      for timed in @cooking key timed.item.id {
        <li class="on">{timed.item.name} " " <small>"{timed.cooked() - minute} to go"</small></li>
      }
      for spot in @cooking.size..station.room { <li class="free" aria-hidden="true"></li> }
    </ul>
  </div>
}

view RestingNow(schedule: Schedule, minute: Int) {
  <div class="place aside">
    <h3>"Resting"</h3>
    <ul>
      for timed in schedule.timed_items key timed.item.id {
        if minute < timed.cooked() or minute >= timed.done() { continue }
        <li>{timed.item.name} " " <small>"{timed.done() - minute} to go"</small></li>
      }
    </ul>
  </div>
}

view BetweenStepsNow(schedule: Schedule, minute: Int) {
  <div class="place aside">
    <h3>"Between steps"</h3>
    <ul>
      for timed in schedule.timed_items key timed.item.id {
        step = schedule.next_step(timed) else continue
        if timed.done() <= minute < step.start { <Waited timed={timed} minute={minute}/> }
      }
    </ul>
  </div>
}

view PassNow(schedule: Schedule, minute: Int) {
  <div class="place pass">
    <h3>"The pass"</h3>
    <ul>
      for timed in schedule.timed_items key timed.item.id {
        if timed.item.goes_into is none and timed.done() <= minute {
          <Waited timed={timed} minute={minute}/>
        }
      }
    </ul>
  </div>
}

view Waited(timed: TimedItem, minute: Int) {
  live waited = minute - timed.done()

  <li class.cold={@waited > timed.item.can_wait}>
    {timed.item.name} " " <small>"waited {@waited} of {timed.item.can_wait}"</small>
  </li>
}
