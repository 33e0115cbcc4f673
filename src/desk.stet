// The supervisor's terminal. Reading and printing are tasks of their own, so that a terminal which
// nobody is attending can't hold up a recall.
import io
import tasks

// Past this, messages are counted and dropped.
const max_unprinted_bytes = 16 << 20

// Past this, reading pauses until the next round.
const max_typed_lines = 64

const changed = tasks.Notify.new()

shared port Desk = Trays { post, take_unprinted, close, has_news, add_typed, has_room, take_typed }
default Desk = Trays {}

type Trays {
  unprinted: Text = "",
  dropped: Int = 0,
  is_closed: Bool = false,
  typed: List<Text> = [],
}

fn Trays.post(edit self, text: Str) {
  if @unprinted.size < max_unprinted_bytes { @unprinted.add(text) } else { @dropped += 1 }
  changed.wake_all()
}

// Returns none if there's nothing to print.
fn Trays.take_unprinted(edit self) -> Text? {
  if @dropped > 0 {
    @unprinted.add("({@dropped} messages weren't read in time.)\n")
  }

  @dropped = 0
  if @unprinted.is_empty() { none } else { replace(edit @unprinted, "") }
}

fn Trays.close(edit self) {
  @is_closed = true
  changed.wake_all()
}

fn Trays.has_news(self) -> Bool { @is_closed or not @unprinted.is_empty() }

fn Trays.add_typed(edit self, line: Str) { @typed.push(copy line) }

fn Trays.has_room(self) -> Bool { @typed.size < max_typed_lines }

fn Trays.take_typed(edit self) -> List<Text> {
  changed.wake_all()
  replace(edit @typed, [])
}

// Runs `work` with the terminal attended, and returns when all that it said has been printed. If
// printing fails, `work` is canceled.
pub fn attend<E>(work: fn() fails E) {
  _ = tasks.all(
    () => {
      tasks.cancel_when(work, read_lines) catch e {
        Desk.close()
        fail e
      }

      Desk.close()
    },
    () => tasks.uncanceled(forever, print_messages),
  )
}

// Queues the text to be printed, and never waits.
pub fn say(text: Str) { Desk.post(text) }

// Returns the lines that have been typed since the last call.
pub fn take_lines() -> List<Text> { Desk.take_typed() }

fn print_messages() {
  loop {
    _ = changed.wait_until(forever, () => Desk.has_news())
    io.write_stdout(Desk.take_unprinted() else return)
  }
}

// The keeper carries on when its input ends, as it does at once under a service manager.
fn read_lines() {
  io.each_stdin_line(line => {
    Desk.add_typed(line.utf8_lossy())
    _ = changed.wait_until(forever, () => Desk.has_room())
    if tasks.is_canceled() { fail NoAnswer {} }
  }) catch e {
    if not tasks.is_canceled() { Log.line("keeper: commands can't be read: {e}") }
  }

  _ = tasks.sleep(forever)
}
