// What the supervisor can type while the keeper runs.
import /share/field { Field }
import ./account { account, closure }
import ./harvest { Harvest, keeps_books }

pub const help = "Type `account`, `found NAME`, `close dock N`, `open dock N` or `finish`."

// Carries out one line, and returns the reply.
pub fn obey(edit harvest: Harvest, line: Str) -> Text {
  claim keeps_books(old harvest, harvest)
  claim harvest.is_finishing
    == (old harvest.is_finishing or line.word_list() is [verb] and verb == "finish")
  claim every i, was in (old harvest).fleet.robots {
    harvest.fleet.robots[i] == was
      or was.contact is :silent
        and line.word_list() is [verb, name]
        and verb == "found"
        and name == was.name
  }

  // Only `open dock N` reopens a dock.
  claim every dock in (old harvest).field.closed_docks {
    harvest.field.closed_docks.has(dock)
      or line.word_list() is [verb, _, number] and verb == "open" and number.to_int() == dock
  }

  match line.words().list() {
    [] | ["account"] => account(harvest)
    ["found", name] => mark_found(edit harvest, name)
    ["close", "dock", number] => close_dock(edit harvest.field, number)
    ["open", "dock", number] => open_dock(edit harvest.field, number)
    ["finish"] if harvest.is_finishing =>
      "All the robots are being called home already, so nothing has changed."
    ["finish"] => {
      harvest.is_finishing = true
      "All the robots are being called home."
    }
    else => copy help
  }
}

fn mark_found(edit harvest: Harvest, name: Str) -> Text {
  index =
    harvest.robots().find_where(robot => robot.name == name) else return "No robot has that name."
  if harvest.fleet.remove(index) {
    "{name} is off the field, and blocks nothing. It rejoins when it answers."
  } else {
    "{name} isn't silent, so nothing has changed."
  }
}

fn close_dock(edit field: Field, number: Str) -> Text {
  dock = named_dock(field, number) else return "No dock has that number."
  if not field.is_open(dock) {
    return "Dock {dock} is already closed, so nothing has changed."
  }

  field.closed_docks.push(dock)
  closure(dock)
}

fn open_dock(edit field: Field, number: Str) -> Text {
  dock = named_dock(field, number) else return "No dock has that number."
  if field.is_open(dock) {
    return "Dock {dock} is already open, so nothing has changed."
  }

  field.closed_docks.retain(closed => closed != dock)
  "Dock {dock} is open again."
}

fn named_dock(field: Field, number: Str) -> Int? {
  dock = try number.to_int()
  if field.has_dock(dock) { dock } else { none }
}
