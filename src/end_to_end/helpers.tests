// The tests in this folder run the real main on a simulated machine. This is what they share.
import server/scenarios { CommandResult, run_command }
import ../fragments { Fragment, Name, Piece, Report }
import ../main { with_machine }
import ../samples { fragment, piece, report_of, report_to, sighting }
import ../wire

pub const expiry = "2096-10-02T07:06:40Z"
pub const add_log = "add log --expires 2096-10-02T07:06:40Z"

// The report that `add_log` starts, and the one that it starts with `--to base`.
pub const log: Report = report_of(sighting)
pub const addressed_log: Report = report_to("base")

pub const log_acknowledgment: List<u8> = wire.encode_acknowledgment(addressed_log)

// This comes from a faulty handset, and says "ten" where the log says "two".
pub const faulty_piece: Piece = piece(18, "ten cubs", ["bala"])

pub fn log_id() -> Text { "{wire.id_of(log)}" }

pub fn id_to(addressee: Name) -> Text { "{wire.id_of(report_to(addressee))}" }

pub fn addressed_label() -> Text { "{id_to("base")} log from camp to base" }

pub fn delivered_name() -> Text { "{log_id()}-camp-log" }

pub fn log_piece(start: Size, end: Size = sighting.size) -> Piece { fragment(start, end).piece }

pub fn transfer_of(report: Report, pieces: [Piece]) -> List<u8> {
  pieces.flat_map(sent => wire.encode_fragment(Fragment { report, piece: sent }))
}

// Runs a command that has to succeed, and returns what it printed.
pub fn patrol(arguments: Str) -> Text {
  outcome = run_command(arguments)
  expect outcome is CommandResult { exit_code: 0, .. }
  outcome.stdout
}

pub fn refusal(message: Str) -> CommandResult {
  CommandResult { exit_code: 1, stderr: "patrol: {message}\n" }
}

// Returns what a handset prints as it receives a transfer.
pub fn received(handset: Str, transfer: [u8]) -> Text {
  run_command("{handset} receive -", input: transfer).stdout
}

// Writes the transfer that one handset would send another, in a file named for the two.
pub fn prepare(sender: Str, receiver: Str, allowance: Int) -> Text {
  _ = patrol("{receiver} summary -o receipts")
  _ = patrol("{sender} send receipts --allowance {allowance} -o {sender}-{receiver}")
  "{sender}-{receiver}"
}

pub fn meet(sender: Str, receiver: Str, allowance: Int) -> Text {
  patrol("{receiver} receive {prepare(sender, receiver, allowance)}")
}

// Starts with four handsets, of which camp has the sample report.
pub fn with_handsets(scene: fn()) {
  with_machine([("log", sighting), ("empty", "")], () => {
    for name in ["camp", "asha", "bala", "base"] { _ = patrol("{name} init {name}") }
    expect patrol("camp {add_log}") == "{log_id()}\n"
    scene()
  })
}

// Replaces the camp's report with one that's addressed to the base.
pub fn with_addressed_log(scene: fn()) {
  with_handsets(() => {
    _ = patrol("camp discard {log_id()}")
    _ = patrol("camp {add_log} --to base")
    scene()
  })
}
