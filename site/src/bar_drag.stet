// Dragging an item's bar along the timeline, a whole minute at a time.
import extra/sortable/dragging
import ../../share/schedule { Schedule, Start, last_start }
import ./scale { Scale }
import ./working_plan { ItemStart }

// The bar that's held, and how things stood when it was pressed.
data Grip {
  item_id: Int,
  start: Start,
  latest: Int,
  pointer_x: F64,
  pixels_a_minute: F64,
  scale: Scale,
}

// A drag only sends its `on.move` when it's dropped. Until then, it's `pending`.
pub helper bar_drag(on.move: ItemStart) {
  var grip: Grip? = none
  pub var pending: ItemStart? = none

  live drag = dragging.drag<Int>(
    on.lift: follow(),
    on.follow: follow(),
    on.drop: drop(),
    on.cancel: @pending = none,
  )

  // The scale stays as it was during a drag, or the bar would slide out from under the pointer.
  pub live held_scale: Scale? = if @pending is none { none } else { @grip?.scale }

  pub fn press(schedule: Schedule, index: Int, pointer: PointerEvent) {
    (timed, scale) = (copy schedule.timed_items[index], Scale.fitting(schedule))
    if not @drag.begin(timed.item.id, pointer.handle, on_handle: true) { return }
    @grip = Grip {
      item_id: timed.item.id,
      start: timed.start,
      latest: min(scale.minutes - timed.item.takes(), last_start),
      pointer_x: pointer.client_x,
      pixels_a_minute: pointer.width / F64(timed.item.cooks_for),
      scale,
    }
  }

  fn follow() {
    held = @grip else return
    minutes = ((@drag.pointer.x - held.pointer_x) / held.pixels_a_minute).round()
    @pending = ItemStart {
      item_id: held.item_id,
      start: (F64(held.start) + minutes).to_int_clamped(0, held.latest),
    }
  }

  fn drop() {
    if @pending is some(move) { on.move(move) }
    @pending = none
  }
}
