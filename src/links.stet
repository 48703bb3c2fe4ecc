// Reads what a peer sends, from a file or over a link that can break at any time.
import exec
import io
import net
import sockets
import tasks
import unix

const stop_signals: [unix.SignalKind; 3] = [:int, :term, :hup]

// After a signal, there's this long to collect bytes that had arrived but hadn't been read.
const last_read_time = 100ms

// The bytes that arrived, and the failure that ended them, if the input didn't end normally.
pub data Reception { bytes: List<u8> = [], failure: io.Error? = none }

// Reads until the input ends or a signal asks the program to stop, and hands `keep` what arrived.
// No such signal interrupts `keep`. The program ends by it once main has returned. Input that
// fails before its first byte is a failure.
pub fn read_and_keep<T: Owned, E>(path: Path?, keep: fn(take Reception) -> T fails E) -> T {
  // Ignoring them covers the instant between the two calls that catch them.
  sockets.ignore_signals(stop_signals, () => {
    var (reception, stop) = sockets.until_signal(stop_signals, forever, () => read(path))
    if stop is some(signal) { Signals.exit_with_signal(signal) }
    if reception.bytes.is_empty() and reception.failure is some(failure) { fail failure }

    sockets.receive_signals(stop_signals, signals => {
      // Passing it plainly would copy the whole transfer.
      kept = keep(replace(edit reception, Reception {}))
      if stop is none and signals.next(wait: 0s) is some(signal) {
        Signals.exit_with_signal(signal)
      }

      kept
    })
  })
}

// Reads input that's of no use in part.
pub fn read_whole(path: Path?) -> List<u8> {
  reception = read(path)
  if reception.failure is some(failure) { fail failure }
  reception.bytes
}

// Reads standard input if there's no path.
fn read(path: Path?) -> Reception {
  var bytes = List<u8>()
  read_into(path, edit bytes) catch e { return Reception { bytes, failure: e } }
  Reception { bytes }
}

fn read_into(path: Path?, edit bytes: List<u8>) {
  var reader = io.reader_or_stdin(path)
  silence = if line_modes(path) is some(modes) { closing_silence(modes) } else { none }
  read_rest(edit reader, silence, edit bytes) catch e {
    if tasks.is_canceled() {
      // However this ends, it's `e` that broke off the contact.
      tasks.uncanceled(last_read_time, () => read_rest(edit reader, none, edit bytes)) catch _ {}
    }

    fail e
  }
}

fn read_rest(edit reader: io.Reader, silence: Duration?, edit bytes: List<u8>) {
  while next_chunk(edit reader, silence) is some(chunk) { bytes.extend(chunk) }
}

// Stet reads a serial line only once it has bytes, even as standard input, so the system never gets
// to time a silence. That's done here instead.
fn next_chunk(edit reader: io.Reader, silence: Duration?) -> List<u8>? {
  limit = silence else return reader.next()
  tasks.limit_waits(limit, () => reader.next() catch e {
    if tasks.cancel_reason() == :timed_out { none } else { fail e }
  })
}

// Returns how long a silence ends a line's input, if any does. With `stty min 0`, that's its `time`
// in tenths of a second. A time of 0 counts as 1, since a read with no time at all isn't tried.
fn closing_silence(modes: exec.TerminalModes) -> Duration? {
  if modes.has(:icanon) or modes.character(:min) > 0 { return none }
  100ms * max(Int(modes.character(:time)), 1)
}

// Returns none unless the input is a serial line or another terminal.
fn line_modes(path: Path?) -> exec.TerminalModes? {
  if path is some(device) {
    if io.stat(device)?.kind != :char_device { return none }
    :ok(line) = Exec.from_file(io.open(device).into_handle(), 0) else return none
    modes_of(line.id())
  } else {
    if not Terminal.is_terminal(:input) { return none }
    :ok(line) = Exec.standard_stream(:input) else return none
    modes_of(line)
  }
}

fn modes_of(line: net.ConnId) -> exec.TerminalModes? {
  if Exec.modes(line) is :ok(modes) { modes } else { none }
}
