// Plays a plan a minute at a time, as it would look from the line: what's called, what's on each
// station, and what's sitting on the pass.
import icons { Icon }
import ../../share/schedule { Schedule }
import ../../share/ticket { Station }

// How long a minute takes when it's played.
const pace = 700ms

pub view Walkthrough(schedule: Schedule) {
  var chosen = 0
  var is_playing = false

  // An edit may have made the plan shorter.
  live minute = min(@chosen, schedule.served)

  task advance {
    run while @is_playing

    while @minute < schedule.served {
      await sleep(pace)
      @chosen = @minute + 1
    }

    @is_playing = false
  }

  fn play_or_pause() {
    if @minute == schedule.served { @chosen = 0 }
    @is_playing = not @is_playing
  }

  <section class="card stack" aria-label="Walk through it">
    <div class="controls">
      <h2>"Walk through it"</h2>
      <button
        class="icon"
        aria-label={if @is_playing { "Pause" } else { "Play" }}
        on.click={play_or_pause()}
      >
        <Icon name={if @is_playing { icons.pause } else { icons.play }}/>
      </button>
      <input
        type="range"
        aria-label="Minute"
        min="0"
        max={schedule.served}
        value={@minute}
        on.input={@chosen = value}
      />
    </div>
    <p class="call" aria-live="polite">
      <b>"Minute {@minute}"</b> " " <span>{call_at(schedule, @minute)}</span>
    </p>
    <div class="kitchen">
      for station in schedule.stations_in_use() {
        <StationNow schedule={schedule} station={station} minute={@minute}/>
      }
      <PassNow schedule={schedule} minute={@minute}/>
    </div>
  </section>
}

fn call_at(schedule: Schedule, minute: Int) -> Text {
  if minute == schedule.served { return "All plates up!" }
  done = schedule.dishes.filter(dish => dish.done() == minute).map(dish => dish.item.name)
  starting = schedule.dishes.filter(dish => dish.start == minute).map(dish => dish.item.name)
  var calls = List<Text>()
  if not done.is_empty() { calls.push("{done.join(", ")} to the pass.") }
  if not starting.is_empty() { calls.push("Fire {starting.join(", ")}.") }
  calls.join(" ")
}

view StationNow(schedule: Schedule, station: Station, minute: Int) {
  live cooking = schedule.dishes.filter(dish => dish.is_on(station, minute))

  <div class="place" class.crowded={schedule.is_overfull(station, minute)}>
    <h3>{station.name} " " <small>"{@cooking.size}/{station.room}"</small></h3>
    <ul>
      for dish in @cooking key dish.item.id {
        <li class="on">{dish.item.name} " " <small>"{dish.done() - minute} to go"</small></li>
      }
      for spot in @cooking.size..station.room { <li class="free" aria-hidden="true"></li> }
    </ul>
  </div>
}

view PassNow(schedule: Schedule, minute: Int) {
  <div class="place pass">
    <h3>"The pass"</h3>
    <ul>
      for dish in schedule.dishes key dish.item.id {
        waited = minute - dish.done()
        if waited < 0 { continue }
        <li class.cold={waited > dish.item.can_wait}>
          {dish.item.name} " " <small>"waited {waited} of {dish.item.can_wait}"</small>
        </li>
      }
    </ul>
  </div>
}
