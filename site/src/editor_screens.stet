// Where a trainer writes an order, or edits one.
import drafts
import editing { Draft }
import router
import ../../src/authoring { Details }
import ./layout { Field, Shell }
import ./ticket_fields { TicketFields }
import ./ticket_preview { TicketPreview }

view NewOrderScreen() at "/new-order" in Shell {
  live stations = await Server.authoring.usual_stations()
  var draft = Draft<Details>.blank().preset((edit new) => {
    new.ticket.stations.set(@stations)
    ticket_fields.add_item(edit new.ticket, 0)
  })

  <title>"New order"</title>
  <h1>"New order"</h1>
  <form
    edits={edit @draft}
    key={1}
    on.submit={
      id = await Server.authoring.create(form)
      form.reset()
      router.push("/orders/{id}")
    }
  >
    <drafts.Autosave name="new order"/>
    <OrderFields draft={edit @draft} is_attempted={false}/>
    <footer>
      <button class="primary">"Save as a draft"</button>
      <button
        type="button"
        on.click={
          form.reset()
          router.push("/")
        }
      >
        "Cancel"
      </button>
    </footer>
  </form>
  <TicketPreview draft={@draft.ticket}/>
}

view EditOrderScreen(id: Text) at "/orders/{id}/edit" in Shell {
  live details = await Server.authoring.details_of(id)
  live is_attempted = await Server.authoring.is_attempted(id)
  var draft = Draft.of(@details)

  // If a cook hands in a plan meanwhile, the ticket's fields are locked, so they go back too.
  task follow_lock {
    run while @is_attempted

    @draft.ticket.set(@details.ticket)
  }

  <title>"Edit {@details.title}"</title>
  <h1>"Edit order"</h1>
  <form
    edits={edit @draft}
    key={id}
    on.submit={
      await Server.authoring.update(id, form)
      router.push("/orders/{id}")
    }
  >
    <drafts.Autosave name="order"/>
    <OrderFields draft={edit @draft} is_attempted={@is_attempted}/>
    <footer>
      <button class="primary">"Save"</button>
      <button
        type="button"
        on.click={
          form.reset()
          router.push("/orders/{id}")
        }
      >
        "Cancel"
      </button>
    </footer>
  </form>
  <TicketPreview draft={@draft.ticket}/>
}

view OrderFields(edit draft: Draft<Details>, is_attempted: Bool) {
  <div class="columns">
    <Field label="Title" value={edit @draft.title} required placeholder="Friday night four-top"/>
    <div class="wide">
      <label>
        "A word for the cooks"
        <textarea rows="1" value={edit @draft.brief} placeholder="Optional"></textarea>
      </label>
    </div>
  </div>
  if is_attempted {
    <p class="alert warning">
      "Cooks have handed in plans, so the stations and items are fixed. To change them, make a copy of this order."
    </p>
  }
  <TicketFields ticket={edit @draft.ticket} is_fixed={is_attempted}/>
}
