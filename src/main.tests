// These tests run the real main on a simulated machine.
import server/scenarios {
  CommandResult, check_all_or_nothing, check_concurrent, read_file_bytes, run_command, write_file,
}
import ./samples { report_of, sighting }

const expiry = "2096-10-02T07:06:40Z"
const add_log = "add log --expires 2096-10-02T07:06:40Z"

fn log_id() -> Text { "{wire.id_of(report_of(sighting))}" }

// Runs a command that has to succeed, and returns what it printed.
fn patrol(arguments: Str) -> Text {
  outcome = run_command(arguments)
  expect outcome is CommandResult { exit_code: 0, .. }
  outcome.stdout
}

fn refusal(message: Str) -> CommandResult {
  CommandResult { exit_code: 1, stderr: "patrol: {message}\n" }
}

// Starts with four handsets, of which camp has the sample report.
fn with_handsets(scene: fn()) {
  scenarios.run(main, autostart: false, files: [("log", sighting), ("empty", "")], () => {
    for name in ["camp", "asha", "bala", "base"] { _ = patrol("{name} init {name}") }
    expect patrol("camp {add_log}") == "{log_id()}\n"
    scene()
  })
}

test "a report that's added twice is listed once" with scenarios {
  with_handsets(() => {
    expect patrol("asha status") == "asha has 0 reports\n"
    _ = patrol("camp {add_log}")
    expect patrol("camp status").lines() == [
      "camp has 1 report",
      "ID                FROM  NAME  BYTES  EXPIRES               STATE",
      "{log_id()}  camp  log   56/56  {expiry}  complete",
    ]
  })
}

test "a report needs contents, a usable name and a future expiry" with scenarios {
  with_handsets(() => {
    expect run_command("camp add empty") == refusal("the report is empty")
    expect run_command("camp add log --expires 1960-01-01T00:00:00Z")
      == refusal("the expiry has already passed")
    expect run_command("camp add log --name ../log").exit_code == 2

    long = "x".repeat(101)
    write_file(long, "x")
    expect run_command("camp add {long}")
      == refusal("the file's name can't be a report's, so give one with --name")
    _ = patrol("camp add {long} --name short")
  })
}

test "a store that exists, is missing or is damaged is left as it is" with scenarios {
  with_handsets(() => {
    var saved = read_file_bytes("camp") else panic("camp has a store")
    expect run_command("camp init other").exit_code == 1
    expect read_file_bytes("camp") == saved
    expect run_command("typo add log") == refusal("\"typo\": no such file or folder")
    expect read_file_bytes("typo") is none

    saved[saved.size / 2] ^= 1
    write_file("camp", saved)
    expect run_command("camp add log")
      == refusal("the store is damaged, or isn't a handset's store")
    expect read_file_bytes("camp") == saved
  })
}

// The commands that change a store.
table Change | arguments: Str {
  add        | "camp add log --name again --expires 2090-01-01T00:00:00Z"
}

test "two commands at once act as if one ran after the other" with scenarios {
  first = each(Change.all)
  with_handsets(() => {
    check_concurrent(first.arguments, "camp {add_log} --name other", reads: ["camp status"])
  })
}

test "whatever fails, the store is the old one or the new one" with scenarios {
  change = each(Change.all)
  with_handsets(() => check_all_or_nothing(change.arguments, reads: ["camp status"]))
}
