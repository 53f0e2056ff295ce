// What becomes of things that a trainer has typed and hasn't saved.
import test_tabs { BrowserTab, TabStorageArea, css, wait }
import server/scenarios { TestClient }
import ./attempts
import ./authoring { Details }
import ./helpers {
  all_at_once, clean_in_16, invited, open_order, sign_in_by_form, signed_in, table_four, try_plans,
}
import ./main { play }
import ./orders

with scenarios, test_tabs

// Each form that a trainer writes in, with the field that takes its main text.
table Form        | field: Str             | save_button: Str {
  new_order       | "Title"                | "Save as a draft"
  order           | "Title"                | "Save"
  attempted_order | "Title"                | "Save"
  note            | "Note on this attempt" | "Save note"
}

const typed = "Surprise exam"

// Opens a form and fills it in, with a new row if it takes one.
fn filled_in(chef: TestClient, form: Form) -> BrowserTab {
  (id, (ann, ann_id)) = (open_order(chef), invited("ann"))
  if form is :attempted_order | :note { try_plans(ann, id, [all_at_once, clean_in_16]) }
  tab = chef.open_tab(match form {
    :new_order => "/new-order"
    :order | :attempted_order => "/orders/{id}/edit"
    :note => "/orders/{id}/results/{ann_id}"
  })

  tab.type(form.field, typed)
  if form is :order { tab.click("Add an item") }
  if new_row(form) is some(row) {
    tab.type("{row} name", "Peas")
    tab.type("{row} station", "Fryer")
    tab.type("{row} cooking minutes", "3")
    tab.type("{row} waiting minutes", "9")
  }

  wait(5s)
  tab
}

table new_row(form: Form) -> Str? {
  :new_order => "Item 1"
  :order     => "Item 4"
  else       => none
}

fn entries(tab: BrowserTab, form: Form) -> List<Text> {
  var found: List<Text> = [tab.value(form.field)]
  if new_row(form) is some(row) {
    for part in ["name", "station", "cooking minutes", "waiting minutes"] {
      found.push(tab.value("{row} {part}"))
    }
  }

  found
}

type Interruption = reload | link_and_back | closed_tab

test "whatever is typed in a form is back after an interruption, and can then be saved" {
  set_time_limit(5m)
  (form, interruption) = (each(Form.all), each(Interruption.all))
  play(() => {
    chef = signed_in("admin")
    var tab = filled_in(chef, form)
    (address, before) = (tab.address(), entries(tab, form))
    match interruption {
      :reload => tab.reload()
      :link_and_back => {
        tab.click("Class")
        tab.back()
      }
      :closed_tab => {
        tab.close()
        tab = chef.open_tab(address)
      }
    }

    wait(5s)
    expect entries(tab, form) == before
    tab.click(form.save_button)
    wait(5s)
    id = copy (chef.send(Server.orders.list()).last() else panic("there's an order")).order.id
    saved = if form is :note {
      signed_in("ann").send(Server.attempts.mine(id)).attempts[1].note?.text
    } else {
      some(chef.send(Server.orders.one(id)).title)
    }

    expect saved == typed and not stored_text(tab).contains(typed)
  })
}

test "a half-written note is still there after a look at another attempt, or another tab" {
  play(() => {
    tab = filled_in(signed_in("admin"), :note)
    if each(true, false) {
      tab.click("Attempt 1")
      expect tab.value(Form.note.field) == ""
      tab.click("Attempt 2")
    } else {
      tab.click("Class plans")
      tab.back()
    }

    expect tab.value(Form.note.field) == typed
  })
}

test "an edit isn't put back in an order that has since been attempted, which can still be renamed" {
  play(() => {
    chef = signed_in("admin")
    left = filled_in(chef, :order)
    left.close()
    id = copy chef.send(Server.orders.list())[0].order.id
    try_plans(signed_in("ann"), id, [all_at_once])

    tab = chef.open_tab("/orders/{id}/edit")
    wait(5s)
    expect tab.has_text(css("form"), "These couldn't be put back")
    tab.type("Title", "Table 5")
    tab.click("Save")
    expect chef.send(Server.authoring.details_of(id))
      == Details { ..table_four(), title: "Table 5" }
  })
}

test "what's canceled doesn't come back" {
  set_time_limit(2m)
  form = each(Form.new_order, Form.order, Form.attempted_order)
  play(() => {
    tab = filled_in(signed_in("admin"), form)
    address = tab.address()
    tab.click("Cancel")
    tab.visit(address)
    wait(5s)
    expect tab.value(form.field) != typed and not stored_text(tab).contains(typed)
  })
}

fn stored_text(tab: BrowserTab) -> Text {
  TabStorageArea.all
    .flat_map(area => tab.stored_keys(area).filter_map(key => tab.stored(area, key)))
    .join("\n")
}

test "nothing that a trainer has typed is left on the device when they sign out" {
  set_time_limit(2m)
  form = each(Form.all)
  play(() => {
    tab = filled_in(signed_in("admin"), form)
    expect stored_text(tab).contains(typed)
    tab.click("Sign out")

    // A test is only shown the signed-in account's storage, but a browser's own tools show it all.
    sign_in_by_form(tab, "admin", "a-password")
    wait(5s)
    expect not stored_text(tab).contains(typed)
  })
}
