// Writing reports out with `deliver`, and what `prune` keeps until that's done.
import server/scenarios {
  CommandResult, check_all_or_nothing, check_concurrent, main_host, read_file_bytes, remove_file,
  run_command, set_disk_fault, write_file,
}
import tasks
import ../main { with_machine }
import ../samples { piece, report_of, report_to, sighting }
import ../wire
import ./helpers {
  add_log, addressed_label, addressed_log, delivered_name, expiry, faulty_piece, id_to, log, log_id,
  log_piece, meet, patrol, received, transfer_of, with_addressed_log, with_handsets,
}

test "a report is delivered once it's complete, and only once" with scenarios {
  with_handsets(() => {
    _ = meet("camp", "base", 60)
    expect patrol("base deliver inbox") == ""
    _ = meet("camp", "base", 60)
    expect patrol("base deliver inbox") == "{delivered_name()}\n"
    expect read_file_bytes("inbox/{delivered_name()}") == sighting.bytes
    expect patrol("base deliver inbox") == ""
  })
}

test "a held report isn't delivered" with scenarios {
  with_handsets(() => {
    _ = received("camp", transfer_of(log, [faulty_piece]))
    expect run_command("camp deliver inbox") == CommandResult {
      exit_code: 3,
      stderr: "patrol: {log_id()} log from camp is held for review\n",
    }

    expect read_file_bytes("inbox/{delivered_name()}") is none
  })
}

test "only the addressee delivers a report, or warns that it can't" with scenarios {
  with_addressed_log(() => {
    expect meet("camp", "asha", 500) == "{addressed_label()}: 56/56 bytes, complete\n"
    _ = meet("asha", "base", 500)
    expect run_command("{each("camp", "asha")} deliver inbox") == CommandResult {}
    expect patrol("base deliver inbox") == "{id_to("base")}-camp-log\n"

    _ = received("asha", transfer_of(addressed_log, [faulty_piece]))
    _ = received("base", transfer_of(addressed_log, [faulty_piece]))
    expect run_command("asha deliver inbox") == CommandResult {}
    expect run_command("base deliver inbox")
      == CommandResult { exit_code: 3, stderr: "patrol: {addressed_label()} is held for review\n" }
  })
}

test "a file that someone has edited is kept, and the other reports are delivered" with scenarios {
  with_handsets(() => {
    _ = patrol("camp deliver inbox")
    write_file("inbox/{delivered_name()}", "annotated")
    id = patrol("camp add log --name ..")
    outcome = run_command("camp deliver inbox")
    expect outcome.exit_code == 3 and outcome.stdout == "{id.trim()}-camp-..\n"
    expect read_file_bytes("inbox/{delivered_name()}") == "annotated".bytes
  })
}

test "whatever fails, a report's file is whole or absent" with scenarios {
  with_handsets(() => {
    _ = patrol("base deliver inbox")
    check_all_or_nothing("camp deliver inbox")
  })
}

const kept_one = "removed 0 expired reports\nkept 1 undelivered report\n"

// Prunes a week from now, and then puts the clock back, so that reports can arrive again.
fn prune_late(handset: Str) -> Text {
  main_host().move_clock(168h)
  printed = patrol("{handset} prune")
  main_host().move_clock(-168h)
  printed
}

test "pruning keeps reports that are live or held" with scenarios {
  with_handsets(() => {
    _ = patrol("camp add log --name weekly")
    doubtful = report_of("pugmarks", expiry: Clock.now().seconds() + 3600)
    faulty = transfer_of(doubtful, [piece(0, "pugbarks")])
    expect run_command("camp receive -", input: faulty).exit_code == 3
    _ = tasks.sleep(168h)
    expect patrol("camp prune") == "removed 1 expired report\n"
    status = patrol("camp status")
    expect status.starts_with("camp has 2 reports\n") and not status.contains("weekly")
  })
}

test "a report that expires before it's delivered outlasts prune" with scenarios {
  with_handsets(() => {
    id = patrol("asha add log --to base").trim()
    _ = meet("asha", "base", 500)
    _ = tasks.sleep(168h)
    expect patrol("base prune") == kept_one
    expect patrol("base deliver inbox") == "{id}-asha-log\n"
    remove_file("inbox/{id}-asha-log")
    expect patrol("base prune") == "removed 1 expired report\n"
  })
}

test "prune keeps and counts only the expired reports that this handset has to deliver"
    with scenarios {
  with_handsets(() => {
    for options in ["--to base", "--to base --name again", "--to bala", "--name open"] {
      _ = patrol("asha add log {options}")
    }

    _ = patrol("asha {add_log} --to base")
    _ = meet("asha", "base", 900)
    expect prune_late("base") == "removed 2 expired reports\nkept 2 undelivered reports\n"
    expect prune_late("asha") == "removed 4 expired reports\n"
  })
}

type Chore =
  | receive_part
  | receive_whole
  | dispute_and_settle
  | deliver
  | deliver_while_held
  | copy_file_in
  | block_file
  | move_file
  | discard
  | prune

type Chores = List<Chore> where it.size <= 12

test "prune removes a complete report from its addressee only once it has been delivered" (
  chores: Chores,
) with scenarios {
  with_machine([], () => {
    report = report_to("base", expiry: (Clock.now() + 24h).seconds())
    id = wire.id_of(report)
    file = "inbox/{id}-camp-log"
    _ = patrol("base init base")
    var stored = 0, is_delivered = false
    for chore in [Chore.receive_whole] + chores + [Chore.prune] {
      match chore {
        :receive_part | :receive_whole => {
          end = if chore == :receive_part { 30 } else { sighting.size }
          _ = received("base", transfer_of(report, [log_piece(0, end)]))
          stored = max(stored, end)
        }
        :dispute_and_settle | :deliver_while_held => if stored > 0 {
          _ = received("base", transfer_of(report, [piece(0, "Lion")]))
          if chore == :deliver_while_held { _ = run_command("base deliver inbox") }
          expect prune_late("base") == "removed 0 expired reports\n"
          _ = patrol("base settle {id} 1 --keep stored")
        }
        :deliver => {
          _ = run_command("base deliver inbox")
          if stored == sighting.size and read_file_bytes(file) == sighting.bytes {
            is_delivered = true
          }
        }
        :copy_file_in => write_file(file, sighting)
        :block_file => write_file(file, "something else")
        :move_file => remove_file(file)
        :discard => {
          _ = run_command("base discard {id}")
          (stored, is_delivered) = (0, false)
        }
        :prune => if stored == sighting.size and not is_delivered {
          expect prune_late("base") == kept_one
          expect patrol("base status").contains("56/56")
        } else {
          removed = if stored > 0 { "1 expired report" } else { "0 expired reports" }
          expect prune_late("base") == "removed {removed}\n"
          (stored, is_delivered) = (0, false)
        }
      }
    }
  })
}

// The base has a report to deliver, which expires in a week. `scene` gets the name of its file.
fn with_undelivered_report(scene: fn(Str)) {
  with_handsets(() => {
    id = patrol("asha add log --to base").trim()
    _ = patrol("base deliver inbox")
    _ = meet("asha", "base", 500)
    scene("{id}-asha-log")
  })
}

test "whenever the disk fails under deliver, the report is left in its file or in the store"
    with scenarios {
  good_syncs = each(0..8)
  with_undelivered_report(name => {
    set_disk_fault(:error_after(good_syncs), optional: true)
    outcome = run_command("base deliver inbox")
    set_disk_fault(:ok)
    main_host().power_loss()

    is_kept = prune_late("base") == kept_one
    expect is_kept or read_file_bytes("inbox/{name}") == sighting.bytes
    if outcome.exit_code == 0 { expect not is_kept }
  })
}

test "deliver writes the files and warns, if it can't record a delivery" with scenarios {
  with_undelivered_report(name => {
    // There's room for the report, but not for the store.
    main_host().edit_disk(disk => { disk.max_file_size = sighting.size })
    outcome = run_command("base deliver inbox")
    expect outcome.exit_code == 3 and outcome.stdout == "{name}\n"
    expect outcome.stderr.contains("couldn't record the delivery")
    expect read_file_bytes("inbox/{name}") == sighting.bytes
    expect prune_late("base") == kept_one

    // A report with no addressee needs no record.
    expect patrol("camp deliver inbox") == "{delivered_name()}\n"
  })
}

test "a delivery is recorded safely beside another command" with scenarios {
  with_undelivered_report(name => {
    other = each("base {add_log}", "base discard {name[..16]}")
    check_concurrent("base deliver inbox", other)
  })
}
