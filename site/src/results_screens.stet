// A trainer's view of one order: how each cook has done, and then one cook's attempts.
import icons { Icon }
import extra/data_table
import widgets/relative_time { RelativeTime }
import ../../share/schedule { Schedule }
import ../../src/orders
import ../../src/progress { OrderProgress, Standing }
import ./name_and_address { NameAndAddress }
import ./names { Name }
import ./note_views { NoteForm }
import ./order_frame { OrderFrame }
import ./plan_review { AttemptBrowser, PlanReview }
import ./result_badge { ResultBadge }

view ResultsScreen(id: Text) at "/orders/{id}/results" in OrderFrame {
  live results = await Server.progress.of_order(id)
  live columns = [
    data_table.column("name", "Cook"),
    data_table.column("best_minutes", "Fastest clean plan"),
    data_table.column("attempts", "Attempts"),
    data_table.column("last_tried", "Last attempt"),
  ]
  live table = data_table.table(
    @results.standings,
    it => it.cook_id,
    @columns,
    default_sort: "best_minutes",
    is_paged: false,
  )

  <Totals results={@results}/>
  <data_table.Table table={@table} label="Results" empty="No cooks have joined yet.">
    view cell(standing, field) {
      match field {
        "name" => <NameAndAddress
          name={standing.name}
          email={standing.email}
          line={:row_link("/orders/{id}/results/{standing.cook_id}")}
        />
        "best_minutes" => <ResultBadge
          attempts={standing.attempts}
          best_minutes={standing.best_minutes}
          best_possible={@results.best_possible}
        />
        "last_tried" => if standing.last_tried is some(moment) {
          <RelativeTime at={moment} is_past={true}/>
        }
        else => "{standing.attempts}"
      }
    }
  </data_table.Table>
}

view Totals(results: OrderProgress) {
  live times = results.standings.filter_map(it => it.best_minutes)

  <dl class="stats">
    <div>
      <dt>"Cooks with a clean plan"</dt><dd>"{@times.size} of {results.standings.size}"</dd>
    </div>
    <div><dt>"Attempts"</dt><dd>{results.standings.sum(it => it.attempts)}</dd></div>
    <div>
      <dt>"Fastest in the class"</dt>
      <dd>
        if @times.min() is some(minutes) { "{minutes} min" } else { "–" }
      </dd>
    </div>
    <div><dt>"Best possible"</dt><dd>"{results.best_possible} min"</dd></div>
  </dl>
}

view CookScreen(id: Text, cook_id: Text) at "/orders/{id}/results/{cook_id}" in OrderFrame {
  live order = await Server.orders.one(id)
  live cook = await Server.progress.of_cook(id, cook_id)

  <div class="row">
    <a class="button ghost icon" href="/orders/{id}/results" aria-label="All cooks">
      <Icon name={icons.arrow_left}/>
    </a>
    <div class="whose">
      <NameAndAddress name={@cook.name} email={@cook.email} line={:heading("'s attempts")}/>
    </div>
  </div>
  if @cook.history.attempts.is_empty() {
    <p class="empty">
      <span><Name name={@cook.name}/>" hasn't handed in a plan for this order."</span>
    </p>
  } else {
    <AttemptBrowser ticket={@order.ticket} history={@cook.history}>
      view detail(attempt) {
        <PlanReview schedule={Schedule(@order.ticket, attempt.plan)}/>
        <NoteForm order_id={id} cook_id={cook_id} cook_name={@cook.name} attempt={attempt}/>
      }
    </AttemptBrowser>
  }
}
