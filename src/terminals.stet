// Notices that a terminal which the runner prints to has closed. Commands print there too, so from
// then on their exit codes say nothing about their work.
import file_details
import unix

pub data Closed {}

pub Closed is Shown {
  fn text(self) -> LogLine { "the terminal has closed" }
}

// Those of standard output and standard error that lead to a terminal.
pub type Terminals { streams: List<unix.Stream> }

pub fn Terminals.find() -> Terminals {
  var streams = List<unix.Stream>()
  if leads_to_terminal(:output, "/proc/self/fd/1") { streams.push(:output) }
  if leads_to_terminal(:error, "/proc/self/fd/2") { streams.push(:error) }
  Terminals { streams }
}

// One that has already closed is known only by its device. Linux numbers its consoles and serial
// ports 4, /dev/tty 5, and its pseudo-terminals from 136.
fn leads_to_terminal(stream: unix.Stream, link: Path) -> Bool {
  if Terminal.is_terminal(stream) { return true }

  // A device can always be looked at, unlike a log on a disk that has gone away.
  found = (file_details.metadata(link, follow: true) catch _ { none }) else return false
  found.kind == :char_device and found.major is 4 | 5 | 136..=143
}

// A terminal that has closed no longer answers as one, whether or not it sent a SIGHUP.
pub fn Terminals.are_open(self) -> Bool { @streams.all(stream => Terminal.is_terminal(stream)) }

pub fn Terminals.check_open(self) {
  if not @are_open() { fail Closed {} }
}
