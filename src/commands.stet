// What the supervisor can type while the keeper runs.
import ./account { account }
import ./harvest { Harvest, keeps_books }

pub const help = "Type `account`, `found NAME` or `finish`."

// Carries out one line, and returns the reply.
pub fn obey(edit harvest: Harvest, line: Str) -> Text {
  claim keeps_books(old harvest, harvest)
  claim harvest.is_finishing
    == (old harvest.is_finishing or line.word_list() is [verb] and verb == "finish")
  claim every i, was in (old harvest).fleet.robots {
    harvest.fleet.robots[i] == was
      or was.contact is :silent
        and line.word_list() is [verb, name]
        and verb == "found"
        and name == was.name
  }

  match line.words().list() {
    [] | ["account"] => account(harvest)
    ["found", name] => mark_found(edit harvest, name)
    ["finish"] => {
      harvest.is_finishing = true
      "All the robots are being called home."
    }
    else => copy help
  }
}

fn mark_found(edit harvest: Harvest, name: Str) -> Text {
  index =
    harvest.robots().find_where(robot => robot.name == name) else return "No robot has that name."
  if harvest.fleet.remove(index) {
    "{name} is off the field, and blocks nothing. It rejoins when it answers."
  } else {
    "{name} isn't silent, so nothing has changed."
  }
}
