// practice FIELD --listen HOST:PORT [--speed N]
import cli
import io
import net
import settings
import tasks
import /share/site { Site }
import ./gateway { Farm }
import ./world { Build, Machine, World }

// Plays the robots of a field, for trying the keeper out. It runs until its input ends.
data Options {
  field: cli.File,      // the keeper's own file
  listen: net.Address,  // the address that the file gives for every robot
  speed: Speed = 60,    // simulated seconds in each real one
}

type Speed = Int where 1 <= it <= 1000

Options is cli.Cli { field as "FIELD", listen as "--listen HOST:PORT" }

const help = "Type `mute NAME`, `unmute NAME`, `carry NAME`, `jam NAME`, `unjam NAME`, `break N` "
  + "or `mend N`. Ctrl-D ends the practice."

// The robots differ a little, so that the keeper has something to learn.
fn new_world(site: Site) -> World {
  var machines = List<Machine>()
  for index, entry in site.robots {
    build = Build { drive_mwh_per_m: 20 + 5 * (index % 3), pick_mwh_per_m: 400 + 150 * (index % 4) }
    machines.push(Machine.new(entry.name, build))
  }

  World.new(site.field(), machines)
}

// Returns false if the line isn't a command for one of the robots or docks.
fn obey(line: Str) -> Bool {
  match line.words().list() {
    ["mute", name] => Farm.set_muted(name, true)
    ["unmute", name] => Farm.set_muted(name, false)
    ["carry", name] => Farm.carry_off(name)
    ["jam", name] => Farm.set_jammed(name, true)
    ["unjam", name] => Farm.set_jammed(name, false)
    ["break", number] => number.to_int() is some(dock) and Farm.set_broken(dock, true)
    ["mend", number] => number.to_int() is some(dock) and Farm.set_broken(dock, false)
    else => false
  }
}

fn main() -> u8 {
  options = cli.read<Options>("practice") catch e { return cli.report(e) }
  site = settings.load(() => settings.read_json<Site>(cli.given<Options>().field.path())) catch e {
    return io.report(2, "practice: {e}")
  }

  listener = net.listen(options.listen.host, options.listen.port)
  with Farm = new_world(site) {
    Console.print(help)
    tasks.cancel_when(
      () => io.each_stdin_line(line => if not obey(line.utf8_lossy()) { Console.print(help) }),
      () => gateway.serve(listener, tick: 1s / options.speed),
    )

    accidents = Farm.list_accidents()
    for accident in accidents { Console.print("Accident: {accident}.") }
    Console.print(
      "{accidents.size.with_noun("accident", "accidents")}, and {Farm.unpicked_cm()} cm left to pick."
    )
    if accidents.is_empty() { 0 } else { 1 }
  }
}
