// Shows a trainer whether the order that they're writing can be done, and how fast.
import calls
import editing { Draft }
import ../../share/schedule { Schedule }
import ../../share/ticket { Ticket, has_circle }
import ../../src/authoring
import ./scale { Scale }
import ./timeline { Timeline }

// A draft has no value while the form has a gap or a mistake in it.
pub view TicketPreview(draft: Draft<Ticket>) {
  <section class="stack" aria-label="Preview">
    if draft.value() is some(complete) {
      <FastestPlan ticket={complete}/>
    } else if draft.items.value() is some(items) and has_circle(items) {
      <p class="alert danger" role="status">"Steps can't go in a circle."</p>
    } else {
      <p class="empty">
        "Fill in every station and item, and the fastest clean plan will appear here."
      </p>
    }
  </section>
}

view FastestPlan(ticket: Ticket) {
  live solution = Server.authoring.solve(ticket)

  // The last answer stays, with the ticket that it was for, until the next one comes.
  live shown = calls.keep_previous(@solution.map(it => (copy ticket, copy it)))

  (solved_ticket, answer) = @shown.value else return

  match answer {
    :impossible(reason) | :too_tangled(reason) => <p class="alert danger" role="status">{reason}</p>
    :fastest(plan) => {
      fastest = Schedule(solved_ticket, plan)
      <h2 role="status">"The fastest clean plan takes {fastest.served} min"</h2>
      <Timeline schedule={fastest} scale={Scale.fitting(fastest)}/>
    }
  }
}
