// Looking at plans that have been handed in.
import widgets/relative_time { RelativeTime }
import ../../share/schedule { Schedule }
import ../../share/ticket { Ticket }
import ../../src/attempts { Attempt, History }
import ./scale { Scale }
import ./timeline { Timeline }
import ./verdict { Faults, Verdict }

// A plan that can't be changed. `children` goes beside its verdict.
pub view PlanReview(schedule: Schedule, children: view()) {
  <div class="row"><Verdict schedule={schedule}/><div class="row end">children()</div></div>
  <Timeline schedule={schedule} scale={Scale.fitting(schedule)}/>
  <Faults schedule={schedule}/>
}

// One cook's attempts, newest first, beside the one that's chosen. An attempt that arrives later
// doesn't take that one's place.
pub view AttemptBrowser(ticket: Ticket, history: History, detail: view(Attempt)) {
  var chosen = max(history.attempts.size, 1)

  <div class="browser">
    <ul class="choices" aria-label="Attempts">
      for attempt in history.attempts.reversed() {
        schedule = Schedule(ticket, attempt.plan)
        <li>
          <button
            class="plain"
            aria-label="Attempt {attempt.number}"
            aria-pressed={attempt.number == @chosen}
            on.click={@chosen = attempt.number}
          >
            <span class="row" style.--gap=".4rem">
              <b>"Attempt {attempt.number}"</b>
              if attempt.note is not none { <span class="badge warning">"Note"</span> }
              if history.best?.number == attempt.number {
                <span class="badge success">"Fastest"</span>
              }
            </span>
            <small class={if schedule.is_clean() { "success" } else { "danger" }}>
              {verdict.summary(schedule)}
            </small>
            <small class="muted"><RelativeTime at={attempt.handed_in} is_past={true}/></small>
          </button>
        </li>
      }
    </ul>
    if history.attempts.get(@chosen - 1) is some(attempt) {
      <div class="stack" key={attempt.number}>detail(attempt)</div>
    }
  </div>
}
