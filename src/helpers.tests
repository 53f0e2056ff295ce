// The helpers that the scenes share. Their tickets are in share/test_tickets.tests, and `play`,
// which starts the server, is in main.tests.
//
// `Server.FILE.NAME(…)` makes the call that the page would. A client's `send` sends it and returns
// the result, or fails as it would on the page. `post_call` returns the whole reply.
import calls { Edit, ExportCall, Seen }
import test_tabs { BrowserTab, css }
import server/scenarios {
  Checkpoint, Reply, TestClient, anonymous, as_user, becomes_true, checkpoint, last_as_reply,
}
import ../share/joining { anyone_may_join }
import ../share/schedule { Plan }
import ../share/test_tickets { steak_night }
import ../share/ticket { Ticket }
import ./account { UserName }
import ./attempts
import ./authoring { Details }
import ./notes { Remark }
import ./orders { Order, Status }
import ./people
import ./reset
import ./roles { Role }
import ./samples

// ## People

// A new cook, whose address is their name at example.com.
pub fn joined(name: Str) -> TestClient {
  if not anyone_may_join { return invited(name).0 }
  since = checkpoint()
  _ = post_join(name, none)
  as_user(name).with_login(post_join(name, mailed_code(name.lower_ascii(), since)))
}

pub fn post_join(name: Str, code: Text?) -> Reply {
  anonymous().post_call(Server.account.join(name, "{name}@example.com", "a-password", code))
}

// Returns the code in the newest mail to them, which starts with that or with a link that ends in
// it. A code to join goes to the address in lower case, and an invitation to the one that was
// typed.
pub fn mailed_code(name: Str, since: Checkpoint, domain: Str = "example.com") -> Text {
  to_them: Text = "MAIL {name}@{domain}"
  expect becomes_true(20s, () => not since.outgoing_calls(to_them).is_empty())
  line = copy last_as_reply(since.outgoing_calls(to_them)).body.lines()[0]
  Text(line.cut('#').1 else line)
}

// The settings in `play` add an admin, who is `signed_in("admin")`.
pub fn signed_in(name: Str, domain: Str = "example.com") -> TestClient {
  signing_in = Server.account.sign_in("{name}@{domain}", "a-password")
  as_user(name).with_login(anonymous().post_call(signing_in))
}

// Returns someone whom the admin has invited, and their account's id.
pub fn invited(name: Str, role: Role = :cook, domain: Str = "example.com") -> (TestClient, Text) {
  (admin, since) = (signed_in("admin"), checkpoint())
  admin.send(Server.people.invite(name, "{name}@{domain}", role))
  anonymous()
    .send(Server.reset.set_password(mailed_code(name, since, domain: domain), "a-password"))
  (signed_in(name, domain: domain), id_of(admin, name, domain: domain))
}

pub fn id_of(staff: TestClient, name: Str, domain: Str = "example.com") -> Text {
  everyone = staff.send(Server.people.list())
  copy (everyone.first_where(it => it.email == "{name}@{domain}") else panic("not listed")).id
}

pub fn renamed(user: TestClient, name: UserName) -> TestClient {
  _ = user.send(Server.account.rename(Edit.of(user.send(Server.account.my_name()), name)))
  user
}

// A cook whose address is `mailbox` at example.com.
pub fn joined_as(name: UserName, mailbox: Str) -> TestClient { renamed(joined(mailbox), name) }

pub fn join_by_form(tab: BrowserTab, name: Str) {
  if not anyone_may_join {
    _ = invited(name)
    return sign_in_by_form(tab, name, "a-password")
  }

  tab.click("Create an account")
  tab.type("Email", "{name}@example.com")
  tab.type("Name", name)
  tab.type("Password", "a-password")
  since = checkpoint()
  tab.click("Join")
  tab.type("Code", mailed_code(name.lower_ascii(), since))
  tab.click("Join")
}

pub fn sign_in_by_form(tab: BrowserTab, name: Str, password: Str) {
  tab.type("Email", "{name}@example.com")
  tab.type("Password", password)
  tab.click("Sign in")
}

// ## Orders

pub fn table_four() -> Details {
  Details { title: "Table 4", brief: "", ticket: steak_night() }
}

pub fn with_chicken_waiting(minutes: Int) -> Details {
  var details = table_four()
  details.ticket.items[2].can_wait = minutes
  details
}

pub fn titled(ticket: Ticket) -> Details { Details { ..table_four(), ticket } }

pub fn seen_order(viewer: TestClient, id: Str) -> Seen<Order> {
  Seen.of(viewer.send(Server.orders.one(id)))
}

pub fn move_to(trainer: TestClient, id: Str, status: Status) {
  trainer.send(Server.authoring.set_status(seen_order(trainer, id), status))
}

// Writes an order and opens it to cooks. Returns its id.
pub fn open_order(trainer: TestClient, details: Details = table_four()) -> Text {
  id = trainer.send(Server.authoring.create(details))
  move_to(trainer, id, :open)
  id
}

// Loads all five samples, and returns the one with this title.
pub fn sample(title: Str) -> Order {
  chef = signed_in("admin")
  chef.send(Server.samples.load())
  listed = chef.send(Server.orders.list())
  copy (listed.first_where(it => it.order.title == title) else panic("no such sample")).order
}

pub fn duck_sample() -> Order { sample("Duck and linguine for two") }

// ## Attempts and notes

// Plans for Table 4's steak, fries and chicken.
pub const all_at_once: Plan = [0, 0, 0]
pub const clean_in_14: Plan = [8, 10, 0]
pub const clean_in_16: Plan = [10, 12, 2]

// The cook opens the order, and hands in each of these plans for it.
pub fn try_plans(cook: TestClient, order_id: Str, plans: [Plan]) {
  order = cook.send(Server.orders.one(order_id))
  for plan in plans {
    _ = cook.send(handing_in(order_id, plan, seen: order.ticket))
  }
}

// Just the call, for a test that looks at its reply or races it with another.
pub fn handing_in(order_id: Str, plan: Plan, seen: Ticket = steak_night()) -> ExportCall<Int> {
  Server.attempts.hand_in(order_id, Seen.of(seen), plan)
}

pub fn plans_of(cook: TestClient, order_id: Str) -> List<Plan> {
  cook.send(Server.attempts.mine(order_id)).attempts.map(attempt => attempt.plan)
}

// The call that writes a note on a cook's first attempt.
pub fn first_note(order_id: Str, cook_id: Str, text: Remark) -> ExportCall<Remark> {
  Server.notes.write(order_id, cook_id, 1, Edit.of("", text))
}

// ## The planner

// Types a start for each of the ticket's items.
pub fn enter_plan(tab: BrowserTab, ticket: Ticket, starts: [Int]) {
  for i, item in ticket.items { tab.type("Start {item.name}", "{starts[i]}") }
}

// The minutes at which each match begins and ends, measured against the axis.
pub fn drawn(tab: BrowserTab, selector: Str) -> List<(Int, Int)> {
  axis = tab.bounding_box(css(".axis .lane"))
  minutes = F64(tab.count(css(".tick")) * (tab.texts(css(".tick span"))[1].to_int() else 0))
  (left, per_minute) = (axis.x, axis.width / minutes)
  tab.bounding_boxes(css(selector)).map(
    box => (
      ((box.x - left) / per_minute).round().to_int_clamped(-1, 999),
      ((box.x + box.width - left) / per_minute).round().to_int_clamped(-1, 999),
    )
  )
}
