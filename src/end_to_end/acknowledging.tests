// When the addressee acknowledges a report, and how that word travels.
import server/scenarios { CommandResult, run_command }
import ../samples { piece, report_to, sighting }
import ../wire
import ./helpers {
  addressed_label, addressed_log, expiry, faulty_piece, id_to, log_acknowledgment, log_piece, meet,
  patrol, received, transfer_of, with_addressed_log, with_handsets,
}

test "the addressee acknowledges a complete report, and a later conflict doesn't undo that"
    with scenarios {
  with_handsets(() => {
    expect received("base", transfer_of(addressed_log, [log_piece(0, 55)]))
      == "{addressed_label()}: 55/56 bytes, partial\n"
    expect received("base", transfer_of(addressed_log, [log_piece(55)]))
      == "{addressed_label()}: 56/56 bytes, acknowledged\n"
    expect received("base", transfer_of(addressed_log, [faulty_piece]))
      == "{addressed_label()}: 56/56 bytes, held (conflict), acknowledged\n"
    _ = patrol("base settle {id_to("base")} 1 --keep stored")
    expect patrol("base status").ends_with("56/56  {expiry}  acknowledged\n")

    _ = patrol("base discard {id_to("base")}")
    expect received("base", transfer_of(addressed_log, [log_piece(55)]))
      .ends_with("1/56 bytes, partial\n")
  })
}

test "a report that's held as receive ends is acknowledged only once it's settled" with scenarios {
  (handset, state) = each(("base", "acknowledged"), ("asha", "complete"))
  with_handsets(() => {
    transfer = transfer_of(addressed_log, [piece(0, sighting), faulty_piece, piece(0, "Lion")])
    expect received(handset, transfer) == "{addressed_label()}: 56/56 bytes, held (conflict)\n"
    settle_first = "{handset} settle {id_to("base")} 1 --keep stored"
    expect patrol(settle_first).starts_with("{addressed_label()}: 56/56 bytes, held (conflict)\n")
    expect patrol(settle_first).starts_with("{addressed_label()}: 56/56 bytes, {state}\n")
  })
}

test "a whole report that fails its checksum isn't acknowledged" with scenarios {
  with_handsets(() => {
    transfer = transfer_of(addressed_log, [log_piece(0, 18), faulty_piece, log_piece(26)])
    expect received("base", transfer) == "{addressed_label()}: 56/56 bytes, held (checksum)\n"
  })
}

test "an acknowledgment is stored with no byte of its report, and fragments still merge"
    with scenarios {
  with_handsets(() => {
    expect run_command("asha receive -", input: log_acknowledgment)
      == CommandResult { stdout: "{addressed_label()}: 0/56 bytes, acknowledged\n" }
    expect patrol("asha review {id_to("base")}")
      == "{addressed_label()}: 0/56 bytes, acknowledged\n"
    expect received("asha", transfer_of(addressed_log, [log_piece(0, 30)]))
      .ends_with("30/56 bytes, acknowledged\n")
    expect received("asha", transfer_of(addressed_log, [faulty_piece]))
      .ends_with("30/56 bytes, held (conflict), acknowledged\n")

    _ = patrol("asha discard {id_to("base")}")
    expect received("asha", transfer_of(addressed_log, [piece(0, sighting)]))
      .ends_with("56/56 bytes, complete\n")
  })
}

test "an acknowledgment doesn't lift a hold" with scenarios {
  (end, hold) = each((19, "checksum"), (26, "conflict"))
  with_handsets(() => {
    _ = received("asha", transfer_of(addressed_log, [
      faulty_piece,
      log_piece(0, end),
      log_piece(26),
    ]))
    outcome = run_command("asha receive -", input: log_acknowledgment)
    expect outcome.exit_code == 3 and outcome.stdout.ends_with("held ({hold}), acknowledged\n")
    expect outcome.stderr == "patrol: {addressed_label()} is held for review\n"
  })
}

test "an acknowledgment is silently ignored at its addressee, or once it has expired"
    with scenarios {
  with_handsets(() => {
    expired = wire.encode_acknowledgment(report_to("asha", expiry: Clock.now().seconds()))
    expect run_command("base receive -", input: log_acknowledgment + expired) == CommandResult {}
    expect patrol("base status") == "base has 0 reports\n"
  })
}

test "word of a report's arrival reaches the camp, and stops the report from spreading"
    with scenarios {
  with_addressed_log(() => {
    _ = meet("camp", "asha", 500)
    _ = meet("asha", "base", 500)
    _ = patrol("bala summary -o receipts")
    expect run_command("base send receipts -a 500 -o transfer")
      == CommandResult { stderr: "0 fragments in 35 of 500 bytes, with 0 left to send\n" }
    expect patrol("bala receive transfer") == "{addressed_label()}: 0/56 bytes, acknowledged\n"
    expect meet("camp", "bala", 500) == ""
    expect meet("bala", "camp", 500) == "{addressed_label()}: 56/56 bytes, acknowledged\n"
    expect meet("bala", "camp", 500) == ""

    // An addressee that has discarded the report gets it again.
    _ = patrol("base discard {id_to("base")}")
    expect meet("bala", "base", 500) == ""
    expect meet("camp", "base", 500) == "{addressed_label()}: 56/56 bytes, acknowledged\n"
  })
}
