// keeper FIELD STATE [--new-harvest] [--quick-unload]
//   [--poll DURATION] [--silent-after DURATION] [--stuck-after DURATION] [--account-every DURATION]
import cli
import error
import io
import settings
import sockets
import system
import zone
import /share/site { Site }
import ./commands
import ./crop { is_untouched }
import ./desk
import ./energy { Gauge }
import ./fleet { Fleet, frees_nothing, has_settings }
import ./harvest { Harvest }
import ./logbook { Logbook }
import ./radio
import ./robot { Robot }
import ./shift { Pace, Setup }
import ./timesheet { Timesheet }

// The claims on these functions are about the whole keeper, since nothing goes around them.
claim never uses network except [radio.poll_all]
claim never uses radio.poll_all except [shift.Shift.poll]
claim never uses shift.Shift.poll except [shift.run]
claim never uses Fleet.remove except [commands.obey]
claim never uses Fleet.free except [commands.obey]
claim never uses Fleet.resume except [take_up_harvest]
claim never uses Fleet.hear except [Harvest.record]
claim never uses crop.RowCrop.mark_picked except [Harvest.record]
claim never uses crop.RowCrop.mark_unpicked except [Harvest.record]
claim never uses Timesheet.add except [Harvest.record]
claim never uses Harvest.record except [shift.Shift.poll]

// Keeps picking robots at work, and calls each back for charging or unloading in time.
data Options {
  field: cli.File,               // the JSON file that describes the rows, docks and robots
  state: cli.File,               // the folder in which to keep the harvest between runs
  new_harvest: Bool,             // pick every row again
  quick_unload: Bool,            // let a robot with 60% charge unload and go back to work
  poll: Interval = 1s,           // how often to poll, and how long to wait for an answer
  silent_after: Interval = 10s,  // how long without an answer makes a robot silent
  stuck_after: Interval = 5m,    // how long a robot may get nowhere, or nothing from a dock
  account_every: Interval = 1m,  // how often to print the account
} where silent_after >= poll * 2, "--silent-after has to be at least twice --poll"

type Interval = Duration where it > 0s, "has to be above 0s"

Options is cli.Cli {
  field as "FIELD"
  state as "STATE"
  poll as "--poll DURATION"
  silent_after as "--silent-after DURATION"
  stuck_after as "--stuck-after DURATION"
  account_every as "--account-every DURATION"
}

fn read_site() -> Site {
  settings.load(() => settings.read_json<Site>(cli.given<Options>().field.path()))
}

fn setup_for(site: Site, options: Options) -> Setup {
  var addresses = List<settings.Peer>()
  for entry in site.robots {
    address = settings.parse_peer(entry.address)
      else fail error.other("the address of {entry.name} has to be HOST:PORT")
    addresses.push(address)
  }

  Options { poll, silent_after, stuck_after, account_every, quick_unload, .. } = options
  pace = Pace { poll, silent_after, stuck_after, account_every }
  Setup { addresses, pace, zone: zone.local(system.time_zone()), quick_unload }
}

fn new_harvest(site: Site) -> Harvest {
  claim result.fleet.robots.size == site.robots.size
  claim every i, robot in result.fleet.robots {
    robot.name == site.robots[i].name
      and robot.driving.rate == site.drive_mwh_per_m
      and robot.picking.rate == site.pick_mwh_per_m
      and robot.is_unlocated()
  }

  var fleet = Fleet.new(site.gap_cm)
  for entry in site.robots {
    driving = Gauge.new(site.drive_mwh_per_m)
    picking = Gauge.new(site.pick_mwh_per_m)
    fleet.add(Robot.new(entry.name, site.reserve_wh * 1000, driving, picking))
  }

  Harvest.new(site.field(), fleet)
}

fn take_up_harvest(logbook: Logbook, site: Site, options: Options) -> Harvest {
  // Whatever an earlier run saved, the settings are those that FIELD has now.
  claim if succeeds {
    has_settings(result.fleet, site.gap_cm, site.reserve_wh * 1000)
      and result.field.docks == site.docks
      and result.duties.size == result.fleet.robots.size
  }

  // Each robot blocks what it did before, and has to answer and confirm a stop to be given work.
  // A closed dock stays closed.
  claim if succeeds {
    every robot in result.fleet.robots {
      robot.contact is not :answering and robot.phase is :stopping
    }
  }

  claim if succeeds {
    last Logbook.load returned loaded
      and if loaded is some(saved) {
        frees_nothing(saved.fleet.robots, result.fleet.robots)
          and result.field.closed_docks == saved.field.closed_docks
      }
  }

  // It goes on with the saved crop and account, or else with the whole field and a blank account.
  claim if succeeds {
    not result.is_finishing
      and last Logbook.load returned loaded
      and if loaded is some(saved) and not options.new_harvest {
        result.crop == saved.crop and result.duties == saved.duties
      } else {
        is_untouched(result.crop, site.field())
          and every duty in result.duties { duty.timesheet == Timesheet.new() }
      }
  }

  var harvest = logbook.load() else return new_harvest(site)
  if not harvest.fits(site.field(), site.robots.map(entry => entry.name)) {
    fail error.other("{options.state} was kept for other rows or robots, so use a new folder")
  }

  if options.new_harvest and not harvest.begin_again() {
    fail error.other("a robot may still be picking, so run once without --new-harvest")
  }

  harvest.is_finishing = false
  harvest.field.docks = site.docks
  harvest.fleet.resume(site.gap_cm, site.reserve_wh * 1000)
  harvest
}

fn run(take setup: Setup, site: Site, options: Options) {
  claim before shift.run(_, _, given) { last take_up_harvest returned taken and given == taken }

  logbook = Logbook.open(options.state.path())
  harvest = take_up_harvest(logbook, site, options)
  desk.attend(() => shift.run(setup, logbook, harvest))
}

fn main() -> u8 {
  options = cli.read<Options>("keeper") catch e { return cli.report(e) }
  site = read_site() catch e { return io.report(2, "keeper: {e}") }
  setup = setup_for(site, options) catch e { return io.report(2, "keeper: {e}") }
  (exit_code, received) = sockets.until_signal([:int, :term, :hup], 30s, () => {
    run(setup, site, options) catch e { return io.report(1, "keeper: {e}") }
    0
  })

  if received is some(signal) { Signals.exit_with_signal(signal) }
  exit_code
}
