// Carries over the unsaved orders that were typed before items had a rest and a next step.
//
// drafts.Autosave stores the shape of a list's rows with each draft, and only quotes a draft whose
// rows have another shape. So this adds the two fields to what's stored, before a form reads it.
// src/carry_over.tests has drafts as that release wrote them.
import json { Tree }

// The shapes of the two new fields. `rests` is a number, and `goes_into` is an optional one, since
// it's none for the pass.
const rests_shape =
  `{"kind":"number","isOptional":false,"names":[],"parts":[],"rowKey":null,"hasPassword":false}`

const goes_into_shape =
  `{"kind":"number","isOptional":true,"names":[],"parts":[],"rowKey":null,"hasPassword":false}`

// In an old item's shape, these are its fields' names and the end of its fields' shapes.
const old_names = `"names":["id","name","station_id","cooks_for","can_wait"]`
const old_end = `],"rowKey":{"typeName":"./share/ticket.Item"`

// What a row stores for a rest of 0, and for going to the pass.
const new_parts: [Str] = [`[0,"0","0",null,false,[]]`, `[5,"","",null,false,[]]`]

task upgrade_all {
  for key in Storage.keys(:unsent) {
    if not key.starts_with("stet-draft/") { continue }
    stored = Storage.get(:unsent, key) else continue
    if upgraded(stored) is some(draft) { _ = Storage.set_if_unchanged(:unsent, key, stored, draft) }
  }
}

// It's none if there's nothing to change.
fn upgraded(stored: Str) -> Text? {
  old_draft = try Tree.read_json(stored)
  var draft = copy old_draft
  for part in ["presets", "changes"] {
    _ = draft.put(part, :list((try draft.list_at(part)).map(upgraded_change)))
  }

  if draft == old_draft { return none }

  // A draft's key is its form's, followed by its presets.
  (form_key, _) = (try draft.get("key")?.as_text()).cut('[')
  key: Text = "{form_key}{(try draft.get("presets")).json()}"
  _ = draft.put("key", :text(key))
  draft.json()
}

// A change has its path, its shape, and its value before and after.
fn upgraded_change(change: Tree) -> Tree {
  :list([path, :text(shape), before, after]) = change else return change
  if not shape.contains(old_names) { return change }
  new_shape = shape
    .replace(old_names, old_names.replace("]", `,"rests","goes_into"]`))
    .replace(old_end, ",{rests_shape},{goes_into_shape}{old_end}")
  :list([path, :text(new_shape), upgraded_rows(before), upgraded_rows(after)])
}

fn upgraded_rows(list: Tree) -> Tree {
  added = new_parts.filter_map(part => Tree.read_json(part))
  with_parts(list, rows => rows.map(row => with_parts(row, fields => fields + added)))
}

// A value's parts come last in it. A row that wasn't added or removed is stored as just its key.
fn with_parts(value: Tree, change: fn([Tree]) -> List<Tree>) -> Tree {
  :list(entries) = value else return value
  some(:list(parts)) = entries.last() else return value
  :list(entries[..entries.size - 1] + [:list(change(parts))])
}
