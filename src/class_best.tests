// The class's best time, on each order's card.
import tasks
import test_tabs { BrowserTab, becomes_true, css }
import server/scenarios { TestClient, kill, start }
import ../share/schedule { Plan }
import ./helpers {
  all_at_once, clean_in_14, clean_in_16, duck_sample, handing_in, id_of, invited, joined, joined_as,
  move_to, open_order, renamed, sample, signed_in, try_plans,
}
import ./leaderboard
import ./main { play }
import ./orders
import ./people

with scenarios, test_tabs

// For each order, its time, whom it names, and how many others have that time.
fn class_bests(viewer: TestClient) -> List<(Int, Text, Int)?> {
  viewer.send(Server.orders.list()).map(
    it => it.lead.map(
      best => (best.minutes, if best.is_you { "you" } else { best.name }, best.others)
    )
  )
}

test "a class best stays locked until a clean plan is handed in for that same order" {
  play(() => {
    (chef, ann, bo) = (signed_in("admin"), joined("ann"), joined("bo"))
    (id, other_id) = (open_order(chef), open_order(chef))
    try_plans(bo, id, [clean_in_14])
    expect class_bests(ann) == [none, none]
    try_plans(ann, id, [all_at_once])
    try_plans(ann, other_id, [clean_in_16])
    move_to(chef, id, :closed)
    expect class_bests(ann) == [none, (16, "you", 0)]

    move_to(chef, id, :open)
    try_plans(ann, id, [clean_in_16])
    expect class_bests(ann) == [(14, "bo", 0), (16, "you", 0)]
  })
}

test "a cook who is promoted still counts, and is no longer sent a class best" {
  play(() => {
    (chef, ann, (bo, bo_id)) = (signed_in("admin"), joined("ann"), invited("bo"))
    id = open_order(chef)
    try_plans(ann, id, [clean_in_16])
    try_plans(bo, id, [clean_in_14])
    chef.send(Server.people.set_role(bo_id, :trainer))
    expect class_bests(ann) == [(14, "bo", 0)]
    expect class_bests(signed_in("bo")) == [none] and class_bests(chef) == [none]
  })
}

test "a tie names whoever handed that time in first, and counts each cook once" {
  (first_name, second_name) = each(("bo", "cy"), ("cy", "bo"))
  play(() => {
    (id, ann, _, _) = (open_order(signed_in("admin")), joined("ann"), joined("bo"), joined("cy"))
    (first, second) = (signed_in(first_name), signed_in(second_name))
    try_plans(ann, id, [clean_in_16])

    // Going by their first clean plans, or by their last, would name the second.
    try_plans(second, id, [clean_in_16])
    try_plans(first, id, [clean_in_14])
    try_plans(second, id, [clean_in_14])
    try_plans(first, id, [[8, 9, 0]])
    expect class_bests(ann) == [(14, first_name, 1)]
    expect class_bests(first) == [(14, "you", 1)] and class_bests(second) == [(14, "you", 1)]
  })
}

test "cooks who tie at once are all counted, and the one named heads the class's plans" {
  play(() => {
    simulate(only: [], () => {
      (id, ann) = (open_order(signed_in("admin")), joined("ann"))
      cooks = ["bo", "cy", "di"].map(name => joined(name))
      try_plans(ann, id, [clean_in_16])
      _ = tasks.map_index(3, i => cooks[i].send(handing_in(id, clean_in_14)))
      board = ann.send(Server.leaderboard.of_order(id)) else panic("she has a clean plan")
      expect class_bests(ann) == [(14, board.entries[0].name, 2)]
    })
  })
}

// ## On the card

const duck_in_22: Plan = [0, 8, 16, 11, 12, 20, 17]
const duck_in_21: Plan = [0, 7, 15, 10, 11, 19, 16]
const duck_in_20: Plan = [0, 6, 14, 9, 10, 18, 15]

// What each card says below its items.
fn results(tab: BrowserTab) -> List<Text> { tab.texts(css(".ticket > ul ~ *")) }

// Of the five samples, the duck is last, and its card is the only one that has been tried.
fn comes_to_say(tab: BrowserTab, own_result: Str, line: Str) -> Bool {
  expected: List<Text> = List.filled(4, "Not tried") + [Text(own_result), Text(line)]
  becomes_true(5s, () => results(tab) == expected)
}

test "a card keeps up with the class best, through ties, a new name, closing and a restart" {
  set_time_limit(2m)
  play(() => {
    (chef, duck) = (signed_in("admin"), duck_sample())
    (ann, bo, cy) = (joined("Ann"), joined("Bo"), joined("Cy"))
    (tab, bo_tab, cy_tab) = (ann.open_tab("/"), bo.open_tab("/"), cy.open_tab("/"))
    in_22: Text = "Clean in 22 min 1 attempt"

    expect results(tab) == List.filled(5, "Not tried")
    try_plans(ann, duck.id, [duck_in_22])
    expect comes_to_say(tab, in_22, "Class best: 22 min, by you")

    // This is served at 13, but isn't clean. So it doesn't count, and doesn't unlock Bo's line.
    try_plans(bo, duck.id, [List.filled(7, 0)])
    expect becomes_true(5s, () => results(bo_tab)[4..] == ["Not clean yet 1 attempt"])
    expect results(cy_tab) == List.filled(5, "Not tried")
    test_tabs.wait(5s)
    expect comes_to_say(tab, in_22, "Class best: 22 min, by you")
    try_plans(bo, duck.id, [duck_in_21])
    expect comes_to_say(tab, in_22, "Class best: 21 min, by Bo")

    try_plans(cy, duck.id, [duck_in_20])
    for i, plan in [duck_in_20, [0, 6, 14, 8, 10, 18, 15]] {
      try_plans(bo, duck.id, [plan])
      test_tabs.wait(5s)
      tied: Text = "Class best: 20 min, by you and 1 other"
      expect comes_to_say(bo_tab, "Clean in 20 min {3 + i} attempts", tied)
      expect comes_to_say(cy_tab, "Clean in 20 min 1 attempt", tied)
      expect comes_to_say(tab, in_22, "Class best: 20 min, by Cy and 1 other")
    }

    for name in ["Ann", "Cy"] {
      _ = renamed(cy, name)
      expect comes_to_say(tab, in_22, "Class best: 20 min, by {name} and 1 other")
    }

    office = chef.open_tab("/")
    expect results(office)[4..] == ["3 of 3 clean Best possible 20 min"]

    chef.send(Server.people.set_disabled(id_of(chef, "Cy"), true))
    move_to(chef, duck.id, :closed)
    expect becomes_true(5s, () => tab.texts(css("h2, h3"))[5..] == ["Closed", duck.title])
    expect comes_to_say(tab, in_22, "Class best: 20 min, by Cy and 1 other")
    kill()
    start([])
    tab.reload()
    expect comes_to_say(tab, in_22, "Class best: 20 min, by Cy and 1 other")

    move_to(chef, duck.id, :open)
    try_plans(ann, duck.id, [duck_in_20])
    expect comes_to_say(
      tab,
      "Clean in 20 min 2 attempts",
      "Class best: 20 min, by you and 2 others",
    )
  })
}

test "the line fits its card with the longest name, and a press on it opens the class's plans" {
  set_time_limit(3m)
  (width, name) = (each(1280, 390), "W".repeat(100))
  play(() => {
    (duck, ann) = (duck_sample(), joined("ann"))
    try_plans(ann, duck.id, [duck_in_22])
    try_plans(joined_as(name, "cy"), duck.id, [duck_in_20])
    try_plans(joined("bo"), duck.id, [duck_in_20])
    tab = ann.open_tab("/")
    tab.resize(width, 800)
    expect tab.texts(css(".class-best")) == ["Class best: 20 min, by {name} and 1 other"]

    card = tab.bounding_box(css(".ticket:has(.class-best)"))
    own_result = tab.bounding_box(css(".ticket:has(.class-best) footer"))
    line = tab.bounding_box(css(".class-best"))
    expect card.x < line.x and line.x + line.width < card.x + card.width
    expect own_result.y + own_result.height <= line.y
      and line.y + line.height < card.y + card.height
    expect not tab.overflows_horizontally(css("html, .ticket, .class-best"))

    tab.click(css(".class-best"))
    expect tab.address() == "/orders/{duck.id}/class" and tab.count(css(".choices li")) == 3
  })
}

// ## A classmate named "you"

test "a classmate who is named “you” isn't taken for the cook who is looking" {
  set_time_limit(2m)
  play(() => {
    (duck, ann, bo, cy) = (duck_sample(), joined("Ann"), joined("Bo"), joined("Cy"))
    try_plans(ann, duck.id, [duck_in_22])
    for cook in [bo, cy] { try_plans(cook, duck.id, [duck_in_20]) }
    (tab, bo_tab) = (ann.open_tab("/"), renamed(bo, "you").open_tab("/"))
    (in_22, best) = ("Clean in 22 min 1 attempt", "Class best: 20 min, by")
    expect comes_to_say(tab, in_22, "{best} a classmate named “you” and 1 other")
    expect comes_to_say(bo_tab, "Clean in 20 min 1 attempt", "{best} you and 1 other")

    _ = renamed(bo, "Ann (YOU)")
    expect comes_to_say(tab, in_22, "{best} a classmate named “Ann (YOU)” and 1 other")
    plans = ann.open_tab("/orders/{duck.id}/class")
    expect plans.texts(css(".choices b")) == ["“Ann (YOU)”", "Cy", "Ann (you)"]

    _ = renamed(bo, "Young")
    expect comes_to_say(tab, in_22, "{best} Young and 1 other")
  })
}

test "a cook who is named “you” is quoted in a trainer's class plans, but not in their results" {
  play(() => {
    order = sample("Steak frites for one")
    try_plans(joined("you"), order.id, [[0, 4, 6]])
    try_plans(joined("Ann"), order.id, [[1, 5, 7]])
    tab = signed_in("admin").open_tab("/orders/{order.id}/class")
    expect tab.texts(css(".choices li, .browser .row.end"))
      == ["1 “you” 9 min", "2 Ann 10 min", "“you”'s plan"]
    tab.click("Results")
    expect tab.texts(css(".row-link")) == ["you", "Ann"]
  })
}

// What may stand before and after "you" in a name, and whether that leaves it a whole word.
const befores: [(Str, Bool)] = [
  ("", true), ("Ann (", true), ("Mary-", true), ("مريم ", true), ("Ba", false), ("é", false),
]

const afters: [(Str, Bool)] = [
  ("", true),
  (")", true),
  ("'re in", true),
  ("…", true),
  ("ng", false),
  ("\u{301}", false),
]

test "a classmate's name is quoted just when it has the word “you”, and a cook's own never is" {
  set_time_limit(3m)
  play(() => {
    (duck, ann, bo) = (duck_sample(), joined("Ann"), joined("Bo"))
    try_plans(ann, duck.id, [duck_in_22])
    try_plans(bo, duck.id, [duck_in_20])
    tabs = [ann, bo].flat_map(it => [it.open_tab("/"), it.open_tab("/orders/{duck.id}/class")])

    // The last has a character that can't be seen.
    words: [Str] = ["you", "YOU", "You", "yoU", "y\u{200b}ou"]
    for i, (before, starts_word) in befores {
      for j, (after, ends_word) in afters {
        name: Text = "{before}{words[(i + j) % words.size]}{after}"
        _ = renamed(bo, name)
        test_tabs.wait(5s)
        (listed, called): (Text, Text) = if starts_word and ends_word {
          ("“{name}”", "a classmate named “{name}”")
        } else {
          (name, name)
        }

        expect tabs.map(tab => tab.texts(css(".class-best, .choices b, .browser .row.end"))) == [
          ["Class best: 20 min, by {called}"],
          [listed, "Ann (you)", "{listed}'s plan"],
          ["Class best: 20 min, by you"],
          ["{name} (you)", "Ann", "{name}'s plan"],
        ]
      }
    }
  })
}
