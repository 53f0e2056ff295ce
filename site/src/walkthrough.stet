// Plays a plan a minute at a time, as it would look from the line: what's called, what's on each
// station, what's resting or between steps, and what's sitting on the pass.
import icons { Icon }
import ../../share/schedule { Dish, Schedule }
import ../../share/ticket { Station }

// How long a minute takes when it's played.
const pace = 700ms

pub view Walkthrough(schedule: Schedule) {
  var chosen = 0
  var is_playing = false

  // An edit may have made the plan shorter.
  live minute = min(@chosen, schedule.served)

  task advance {
    run while @is_playing

    while @minute < schedule.served {
      await sleep(pace)
      @chosen = @minute + 1
    }

    @is_playing = false
  }

  fn play_or_pause() {
    if @minute == schedule.served { @chosen = 0 }
    @is_playing = not @is_playing
  }

  <section class="card stack" aria-label="Walk through it">
    <div class="controls">
      <h2>"Walk through it"</h2>
      <button
        class="icon"
        aria-label={if @is_playing { "Pause" } else { "Play" }}
        on.click={play_or_pause()}
      >
        <Icon name={if @is_playing { icons.pause } else { icons.play }}/>
      </button>
      <input
        type="range"
        aria-label="Minute"
        min="0"
        max={schedule.served}
        value={@minute}
        on.input={@chosen = value}
      />
    </div>
    <p class="call" aria-live="polite">
      <b>"Minute {@minute}"</b> " " <span>{call_at(schedule, @minute)}</span>
    </p>
    <div class="kitchen">
      for station in schedule.stations_in_use() {
        <StationNow schedule={schedule} station={station} minute={@minute}/>
      }
      if schedule.dishes.any(dish => dish.item.rests > 0) {
        <RestingNow schedule={schedule} minute={@minute}/>
      }
      if schedule.dishes.any(dish => dish.item.goes_into is not none) {
        <BetweenStepsNow schedule={schedule} minute={@minute}/>
      }
      <PassNow schedule={schedule} minute={@minute}/>
    </div>
  </section>
}

fn call_at(schedule: Schedule, minute: Int) -> Text {
  if minute == schedule.served { return "All plates up!" }
  resting = schedule.dishes.filter(dish => dish.item.rests > 0 and dish.cooked() == minute)
  done = schedule.dishes.filter(dish => dish.done() == minute)
  plated = done.filter(dish => dish.item.goes_into is none)
  starting = schedule.dishes.filter(dish => dish.start == minute)
  var calls = List<Text>()
  if not resting.is_empty() { calls.push("{names(resting)} off to rest.") }
  for dish in done {
    step = schedule.next_step(dish) else continue
    calls.push("{dish.item.name} is ready for {step.item.name}.")
  }

  if not plated.is_empty() { calls.push("{names(plated)} to the pass.") }
  if not starting.is_empty() { calls.push("Fire {names(starting)}.") }
  calls.join(" ")
}

fn names(dishes: [Dish]) -> Text { dishes.map(dish => dish.item.name).join(", ") }

view StationNow(schedule: Schedule, station: Station, minute: Int) {
  live cooking = schedule.dishes.filter(dish => dish.is_on(station, minute))

  <div class="place" class.crowded={schedule.is_overfull(station, minute)}>
    <h3>{station.name} " " <small>"{@cooking.size}/{station.room}"</small></h3>
    <ul>
      for dish in @cooking key dish.item.id {
        <li class="on">{dish.item.name} " " <small>"{dish.cooked() - minute} to go"</small></li>
      }
      for spot in @cooking.size..station.room { <li class="free" aria-hidden="true"></li> }
    </ul>
  </div>
}

view RestingNow(schedule: Schedule, minute: Int) {
  <div class="place aside">
    <h3>"Resting"</h3>
    <ul>
      for dish in schedule.dishes key dish.item.id {
        if minute < dish.cooked() or minute >= dish.done() { continue }
        <li>{dish.item.name} " " <small>"{dish.done() - minute} to go"</small></li>
      }
    </ul>
  </div>
}

view BetweenStepsNow(schedule: Schedule, minute: Int) {
  <div class="place aside">
    <h3>"Between steps"</h3>
    <ul>
      for dish in schedule.dishes key dish.item.id {
        step = schedule.next_step(dish) else continue
        if dish.done() <= minute < step.start { <Waited dish={dish} minute={minute}/> }
      }
    </ul>
  </div>
}

view PassNow(schedule: Schedule, minute: Int) {
  <div class="place pass">
    <h3>"The pass"</h3>
    <ul>
      for dish in schedule.dishes key dish.item.id {
        if dish.item.goes_into is none and dish.done() <= minute {
          <Waited dish={dish} minute={minute}/>
        }
      }
    </ul>
  </div>
}

view Waited(dish: Dish, minute: Int) {
  live waited = minute - dish.done()

  <li class.cold={@waited > dish.item.can_wait}>
    {dish.item.name} " " <small>"waited {@waited} of {dish.item.can_wait}"</small>
  </li>
}
