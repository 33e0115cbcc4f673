// Polls the robots over the network.
import json
import net
import settings
import streams
import tasks
import /share/field { Field }
import /share/wire { Poll }
import ./report { Report }

pub type Answer = heard(Report) | unheard(why: Text)

pub fn Answer.report(self) -> Report? {
  if self is :heard(report) { report } else { none }
}

// Sends each poll to the address at the same position. They all go at once, so a robot that hangs
// costs the others no more than `timeout`.
pub fn poll_all(
  addresses: [settings.Peer],
  polls: [Poll],
  field: Field,
  timeout: Duration,
) -> List<Answer> {
  require addresses.size == polls.size
  claim before exchange(address, poll) {
    any i in 0..polls.size { identical(address, addresses[i]) and poll == polls[i] }
  }

  tasks.map_index(polls.size, index => {
    line = tasks.limit_waits(timeout, () => exchange(addresses[index], polls[index])) catch e {
      return :unheard("{e}")
    }

    understand(line, polls[index].robot, field)
  })
}

// Each poll has a connection of its own, so a late answer can't be taken for the next poll's.
fn exchange(address: settings.Peer, poll: Poll) -> List<u8>? {
  connection = net.connect(address.host, address.port)
  connection.add("{json.encode(poll)}\n")
  var lines = streams.LineReader.new_fail_fast(wire.max_line_bytes)
  if connection.next_line(edit lines) { copy lines.line() } else { none }
}

fn understand(line: [u8]?, name: Str, field: Field) -> Answer {
  claim if result is :heard(report) {
    line is some(bytes)
      and json.decode<wire.Report>(bytes) returns sent
      and sent.robot == name
      and Report.from_wire(sent, field) == report
  }

  some(bytes) = line else return :unheard("it hung up")
  sent = json.decode<wire.Report>(bytes) catch e { return :unheard("its report is malformed: {e}") }
  if sent.robot != name { return :unheard("another robot answered") }
  report = Report.from_wire(sent, field) else return :unheard("it isn't anywhere in this field")
  :heard(report)
}
