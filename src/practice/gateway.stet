// Puts a simulated field on the network, with all of its robots behind one address.
import json
import net
import streams
import tasks
import /share/wire { Poll }
import ./world { World }

pub shared port Farm = World {
  answer,
  pass_second,
  unpicked_cm,
  list_accidents,
  set_muted,
  set_jammed,
  set_broken,
  carry_off,
  machine,
}

// Answers polls, and lets a simulated second pass every `tick`, until it's canceled.
pub fn serve(listener: net.Conn, tick: Duration) {
  tasks.cancel_when(
    () => keep_time(tick),
    () => tasks.workers(() => listener.next_client(), client => answer(client)),
  )
}

fn keep_time(tick: Duration) {
  var next = Clock.monotonic() + tick
  while tasks.sleep(max(next - Clock.monotonic(), 0s)) is :woke {
    Farm.pass_second()
    next = next + tick
  }
}

// A robot that's out of contact doesn't hang up. It just says nothing until the keeper does.
fn answer(client: net.Conn) {
  tasks.limit_waits(1m, () => {
    var lines = streams.LineReader.new_fail_fast(wire.max_line_bytes)
    while client.next_line(edit lines) {
      report = Farm.answer(json.decode<Poll>(lines.line())) else continue
      client.add("{json.encode(report)}\n")
    }
  }) catch _ {}  // A poll that breaks off or makes no sense gets no answer.
}
