// What becomes of a store that's damaged, on a failing disk, or under two commands at once.
import server/scenarios {
  check_all_or_nothing, check_concurrent, read_file_bytes, run_command, write_file,
}
import tasks
import ../samples { piece, report_of }
import ./helpers {
  add_log, addressed_log, faulty_piece, log, log_acknowledgment, log_id, log_piece, patrol, prepare,
  received, refusal, transfer_of, with_handsets,
}

test "a store that exists, is missing or is damaged is left as it is" with scenarios {
  with_handsets(() => {
    var saved = read_file_bytes("camp") else panic("camp has a store")
    expect run_command("camp init other").exit_code == 1
    expect read_file_bytes("camp") == saved
    expect run_command("typo add log") == refusal("\"typo\": no such file or folder")
    expect read_file_bytes("typo") is none

    saved[saved.size / 2] ^= 1
    write_file("camp", saved)
    expect run_command("camp add log")
      == refusal("the store is damaged, or isn't a handset's store")
    expect read_file_bytes("camp") == saved
  })
}

// The commands that change a store.
fn changes() -> List<Text> {
  [
    "camp add log --name again --expires 2090-01-01T00:00:00Z",
    "camp receive other-report",
    "camp settle {log_id()} 1 --keep stored",
    "camp discard {log_id()}",
    "camp prune",
  ]
}

// Sets up something for each of `changes` to do.
fn with_work_to_do(scene: fn()) {
  with_handsets(() => {
    write_file("other-report", transfer_of(report_of("pugmarks"), [piece(0, "pug")]))
    _ = received("camp", transfer_of(log, [faulty_piece]))
    _ = patrol("camp add log --name weekly")
    _ = tasks.sleep(168h)
    scene()
  })
}

test "whatever fails, a new store is whole or absent" with scenarios {
  with_handsets(() => check_all_or_nothing("gate init gate", reads: ["gate status"]))
}

test "whatever fails, the store is the old one or the new one" with scenarios {
  change = each(changes())
  with_work_to_do(() => check_all_or_nothing(change, reads: ["camp status"]))
}

test "of two commands that create one store at once, just one does" with scenarios {
  with_handsets(() => check_concurrent("gate init east", "gate init west", reads: ["gate status"]))
}

test "two commands at once act as if one ran after the other" with scenarios {
  first = each(changes())
  with_work_to_do(() => {
    check_concurrent(first, "camp {add_log} --name other", reads: ["camp status"])
  })
}

test "an acknowledgment and a fragment that come at once are both kept" with scenarios {
  with_handsets(() => {
    write_file("word", log_acknowledgment)
    write_file("part", transfer_of(addressed_log, [log_piece(0, 30)]))
    check_concurrent("asha receive word", "asha receive part", reads: ["asha status"])
  })
}

test "two transfers at once that contradict each other hold the report" with scenarios {
  with_handsets(() => {
    write_file("faulty", transfer_of(log, [faulty_piece]))
    honest = prepare("camp", "base", 500)
    check_concurrent("base receive faulty", "base receive {honest}", reads: [
      "base review {log_id()}",
    ])
  })
}
