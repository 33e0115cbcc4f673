// What the supervisor can type while the keeper runs.
import /share/field { Field }
import ./account { account, closure }
import ./harvest { Harvest, has_no_new_orders, keeps_books }
import ./robot { is_only_freed }

pub const help =
  "Type `account`, `found NAME`, `freed NAME`, `close dock N`, `open dock N` or `finish`."

// Carries out one line, and returns the reply.
pub fn obey(edit harvest: Harvest, line: Str) -> Text {
  claim keeps_books(old harvest, harvest)
  claim if has_no_new_orders(old harvest) { has_no_new_orders(harvest) }
  claim harvest.is_finishing
    == (old harvest.is_finishing or line.word_list() is [verb] and verb == "finish")
  claim every i, was in (old harvest).fleet.robots {
    now = harvest.fleet.robots[i]
    now == was
      or line.word_list() is [verb, name]
        and name == was.name
        and if verb == "freed" {
          is_only_freed(was, now)
        } else {
          verb == "found" and was.contact is :silent
        }
  }

  // Only `open dock N` reopens a dock.
  claim every dock in (old harvest).field.closed_docks {
    harvest.field.closed_docks.has(dock)
      or line.word_list() is [verb, noun, number]
        and verb == "open"
        and noun == "dock"
        and number.to_int() == dock
  }

  match line.words().list() {
    [] | ["account"] => account(harvest)
    ["found", name] => mark_found(edit harvest, name)
    ["freed", name] => mark_freed(edit harvest, name)
    ["close", "dock", number] => close_dock(edit harvest.field, number)
    ["open", "dock", number] => open_dock(edit harvest.field, number)
    ["finish"] if harvest.is_finishing =>
      "All the robots are being called home already, so nothing has changed."
    ["finish"] => {
      harvest.is_finishing = true
      "All the robots are being called home."
    }
    else => copy help
  }
}

fn mark_found(edit harvest: Harvest, name: Str) -> Text {
  index =
    harvest.robots().find_where(robot => robot.name == name) else return "No robot has that name."
  if harvest.fleet.remove(index) {
    "{name} is off the field, and blocks nothing. It rejoins when it answers."
  } else {
    "{name} isn't silent, so nothing has changed."
  }
}

fn mark_freed(edit harvest: Harvest, name: Str) -> Text {
  index =
    harvest.robots().find_where(robot => robot.name == name) else return "No robot has that name."
  if not harvest.fleet.free(index) { return "{name} isn't stuck, so nothing has changed." }
  harvest.duties[index].has_closed_dock = false
  if harvest.robots()[index].contact is :silent {
    "{name} is no longer stuck, but it's still silent. It may move as soon as it answers."
  } else {
    "{name} is no longer stuck, and may move at once."
  }
}

fn close_dock(edit field: Field, number: Str) -> Text {
  dock = named_dock(field, number) else return "No dock has that number."
  if not field.is_open(dock) {
    return "Dock {dock} is already closed, so nothing has changed."
  }

  field.closed_docks.push(dock)
  closure(dock)
}

fn open_dock(edit field: Field, number: Str) -> Text {
  dock = named_dock(field, number) else return "No dock has that number."
  if field.is_open(dock) {
    return "Dock {dock} is already open, so nothing has changed."
  }

  field.closed_docks.retain(closed => closed != dock)
  "Dock {dock} is open again."
}

fn named_dock(field: Field, number: Str) -> Int? {
  dock = try number.to_int()
  if field.has_dock(dock) { dock } else { none }
}
