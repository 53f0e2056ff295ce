// A trainer's note to a cook about one attempt.
import calls { Edit }
import server/backend { Staff }
import server/private_rows { Private }
import ./access
import ./facts
import ./state { AttemptKey, Note, State }

pub type Remark = state.Remark

// Saving a blank note removes it.
export mutation write(
  staff: Staff,
  edit db: State,
  order_id: Text,
  cook_id: Text,
  number: Int,
  change: Edit<Remark>,
) -> Remark {
  // The note goes on that attempt, and on no other.
  claim if succeeds and (old db).is_valid() {
    (facts.note_at(db, (order_id, cook_id, number))?.text else "") == result
  }

  claim every other: AttemptKey {
    other == (order_id, cook_id, number) or facts.note_at(db, other) == facts.note_at(old db, other)
  }

  key = (copy order_id, copy cook_id, number)
  if not db.attempts.has(key) { fail calls.not_found("There's no such attempt.") }
  saved: Remark = access.notes_for_trainer(db, staff, order_id, cook_id).get(number)?.text else ""
  text = change.over(saved)
  if text.is_blank() {
    db.notes.remove(key)
    return ""
  }

  if text != saved {
    db.notes.put(key, Private(cook_id, Note { text, trainer_id: staff.id }))
  }

  text
}
