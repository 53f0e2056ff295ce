// A trainer's note on an attempt, as the cook reads it and as the trainer writes it.
import drafts
import editing { Draft }
import icons { Icon }
import widgets/toasts
import ../../src/attempts { Attempt, Note }
import ../../src/notes { Remark }
import ./names { Name }

pub view NoteCard(note: Note) {
  <div class="note">
    <Icon name={icons.message_square_text}/>
    <p><b><Name name={note.trainer}/></b> <span>{note.text}</span></p>
  </div>
}

pub view NoteForm(order_id: Text, cook_id: Text, cook_name: Str, attempt: Attempt) {
  live saved: Remark = attempt.note?.text else ""
  var draft = Draft.of(@saved)

  <form
    edits={edit @draft}
    key={attempt.number}
    on.submit={
      await Server.notes.write(order_id, cook_id, attempt.number, form)
      toasts.show("Your note is saved.", kind: :success)
    }
  >
    <drafts.Autosave name="note on attempt {attempt.number}"/>
    <div>
      <label>
        "Note on this attempt"
        <textarea rows="2" value={edit @draft}></textarea>
      </label>
    </div>
    <div class="row">
      <button class="primary">"Save note"</button>
      <small class="muted">
        "Only " <Name name={cook_name}/> " and the trainers can read it."
        if attempt.note is some(note) { " Written by " <Name name={note.trainer}/> "." }
      </small>
    </div>
  </form>
}
