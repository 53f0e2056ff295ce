// Draws a schedule. Each station in use has a line that shows how full it is, and then one for each
// item.
import ../../share/schedule { Schedule, TimedItem }
import ../../share/ticket { Item, Station, has_steps_or_rests, route }
import ./scale { Scale }
import ./stretches

// `start_cell` is given an item's position in the plan, and so is `on.press`, when its bar is
// pressed.
pub view Timeline(
  schedule: Schedule,
  scale: Scale,
  is_movable: Bool = false,
  on.press: (Int, PointerEvent),
  start_cell: view(Int) = view(index) { {schedule.timed_items[index].start} },
) {
  live is_plain = not has_steps_or_rests(schedule.timed_items.map(timed => timed.item))

  <div
    class="timeline"
    class.movable={is_movable}
    class.with-steps-or-rests={not @is_plain}
    style.--ticks="{scale.minutes / scale.tick}"
  >
    <Axis scale={scale} served={schedule.served}/>
    for station in schedule.stations_in_use() {
      <div class="station" role="group" aria-label={station.name}>
        <LoadLine schedule={schedule} station={station} scale={scale}/>
        for index, timed in schedule.timed_items key timed.item.id {
          if timed.item.station_id != station.id { continue }
          <div
            class="line item-line"
            class.step={schedule.timed_items.any(it => it.goes_into(timed))}
          >
            <ItemLabel schedule={schedule} timed={timed}/>
            <div class="start">start_cell(index)</div>
            <div class="lane">
              for stretch in stretches.overfull(schedule, station) key stretch.from {
                <Span class="crowding" scale={scale} from={stretch.from} to={stretch.to}/>
              }
              <Resting timed={timed} scale={scale}/>
              <Waiting schedule={schedule} timed={timed} scale={scale}/>
              <Span
                class="cooking"
                scale={scale}
                from={timed.start}
                to={timed.cooked()}
                role="img"
                aria-label="{timed.item.name} cooks from minute {timed.start} to {timed.cooked()}"
                on.pointerdown={on.press((index, event))}
              >
                <span>"{timed.start}–{timed.cooked()}"</span>
              </Span>
              <TooEarly schedule={schedule} step={timed} scale={scale}/>
              <Span class="served" scale={scale} from={schedule.served} to={scale.minutes}/>
            </div>
          </div>
        }
      </div>
    }
    <Legend is_plain={@is_plain}/>
  </div>
}

view Span(scale: Scale, from: Int, to: Int, children: view(), ...div) {
  <div style.left="{scale.percent(from)}%" style.--span="{scale.percent(to - from)}%" ...>
    children()
  </div>
}

view Axis(scale: Scale, served: Int) {
  <div class="line axis" aria-hidden="true">
    <div class="label"></div>
    <div class="start">"Start"</div>
    <div class="lane">
      for minute in scale.ticks() {
        <Span class="tick" scale={scale} from={minute} to={minute}><span>{minute}</span></Span>
      }
      <Span class="flag" scale={scale} from={0} to={served}><span>"Served at {served}"</span></Span>
    </div>
  </div>
}

view LoadLine(schedule: Schedule, station: Station, scale: Scale) {
  <div class="line load-line">
    <div class="label"><b>{station.name}</b><small>"room for {station.room}"</small></div>
    <div class="lane">
      for stretch in stretches.busy(schedule, station) key stretch.from {
        is_overfull = schedule.is_overfull(station, stretch.from)
        <Span
          class={if is_overfull { "load overfull fault" } else { "load within-room" }}
          scale={scale}
          from={stretch.from}
          to={stretch.to}
          role="img"
          aria-label="{stretch.load} on from minute {stretch.from} to {stretch.to}"
        >
          <span>"{stretch.load}/{station.room}"</span>
        </Span>
      }
      <Span class="served" scale={scale} from={schedule.served} to={scale.minutes}/>
    </div>
  </div>
}

// Says what a line is for, and where its item comes from and goes.
view ItemLabel(schedule: Schedule, timed: TimedItem) {
  live items = schedule.timed_items.map(it => it.item)
  live sources = @items.filter(it => it.goes_into == timed.item.id)

  <div class="label">
    <b>
      if dish_number(@items, timed.item) is some(number) {
        letter = Char(u8(Int('A') + number))
        <span class="badge hue-{number + 1}" role="img" aria-label="Dish {letter}">"{letter}"</span>
        " "
      }
      {timed.item.name}
    </b>
    <small>
      "{timed.item.cooks_for} min, "
      if timed.item.rests > 0 { "rests {timed.item.rests}, " }
      "can wait {timed.item.can_wait}"
    </small>
    if not @sources.is_empty() {
      <small>"after {@sources.map(it => with_station(schedule, it)).join(", ")}"</small>
    }
    if schedule.next_step(timed) is some(step) {
      <small class="next">"goes into {with_station(schedule, step.item)}"</small>
    } else if has_steps_or_rests(@items) {
      <small class="next">"goes to the pass"</small>
    }
  </div>
}

// A dish is several steps that end in one item on the pass, and an order has at most six. It's none
// for an item that stands alone.
fn dish_number(items: [Item], item: Item) -> Int? {
  last_steps =
    items.filter(last => last.goes_into is none and items.any(it => it.goes_into == last.id))
  last_steps.find(try route(items, item).last())
}

fn with_station(schedule: Schedule, item: Item) -> Text {
  station = schedule.stations.first_where(it => it.id == item.station_id)
    else panic("an item has a station")
  "{item.name} ({station.name})"
}

view Resting(timed: TimedItem, scale: Scale) {
  if timed.item.rests > 0 {
    <Span
      class="resting"
      scale={scale}
      from={timed.cooked()}
      to={timed.done()}
      role="img"
      aria-label="{timed.item.name} rests from minute {timed.cooked()} to {timed.done()}"
    >
      <span>"rest"</span>
    </Span>
  }
}

// The minutes from a step's start until everything that goes into it is done.
view TooEarly(schedule: Schedule, step: TimedItem, scale: Scale) {
  ready = schedule.unready_for(step).map(timed => timed.done()).max() else return

  <Span
    class="too-early fault"
    scale={scale}
    from={step.start}
    to={ready}
    role="img"
    aria-label="{step.item.name} starts {ready - step.start} min too early"
  >
    <span>"−{ready - step.start}"</span>
  </Span>
}

// An item's wait on the pass or for its next step, with any that's beyond its limit marked.
view Waiting(schedule: Schedule, timed: TimedItem, scale: Scale) {
  live limit = timed.done() + timed.item.can_wait
  live ends = schedule.wait_ends(timed)

  if schedule.wait(timed) > 0 {
    <Span class="waiting" scale={scale} from={timed.done()} to={min(@limit, @ends)}/>
  }
  if schedule.waits_too_long(timed) {
    excess = @ends - @limit
    <Span
      class="too-long fault"
      scale={scale}
      from={@limit}
      to={@ends}
      role="img"
      aria-label="{timed.item.name} waits {excess} min too long"
    >
      <span>"+{excess}"</span>
    </Span>
  }
}

// A plain order has no steps or rests, so its legend says nothing about them.
view Legend(is_plain: Bool) {
  <ul class="legend" aria-hidden="true">
    <li><i class="cooking"></i>"Cooking"</li>
    if is_plain {
      <li><i class="waiting"></i>"Waiting on the pass"</li>
    } else {
      <li><i class="resting"></i>"Resting"</li>
      <li><i class="waiting"></i>"Waiting"</li>
      <li><i class="too-early fault"></i>"Starts too early"</li>
    }
    <li><i class="too-long fault"></i>"Waiting too long"</li>
    <li><i class="overfull fault"></i>"Station overfull"</li>
  </ul>
}
