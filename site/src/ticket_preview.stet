// Shows a trainer whether the order that they're writing can be done, and how fast.
import calls
import ../../share/schedule { Schedule }
import ../../share/ticket { Ticket }
import ../../src/authoring
import ./scale { Scale }
import ./timeline { Timeline }

// `ticket` is none while the form has a gap or a mistake in it.
pub view TicketPreview(ticket: Ticket?) {
  <section class="stack" aria-label="Preview">
    if ticket is some(complete) {
      <FastestPlan ticket={complete}/>
    } else {
      <p class="empty">
        "Fill in every station and item, and the fastest clean plan will appear here."
      </p>
    }
  </section>
}

view FastestPlan(ticket: Ticket) {
  live solution = Server.authoring.solve(ticket)

  // The last answer stays, with the ticket that it was for, until the next one comes.
  live shown = calls.keep_previous(@solution.map(it => (copy ticket, copy it)))

  (solved_ticket, answer) = @shown.value else return

  match answer {
    :impossible(reason) | :too_tangled(reason) => <p class="alert danger" role="status">{reason}</p>
    :fastest(plan) => {
      fastest = Schedule(solved_ticket, plan)
      <h2 role="status">"The fastest clean plan takes {fastest.served} min"</h2>
      <Timeline schedule={fastest} scale={Scale.fitting(fastest)}/>
    }
  }
}
