// Reports that are held, and how `review`, `settle` and `discard` release them.
import server/scenarios { CommandResult, read_file_bytes, run_command, write_file }
import ../samples { piece, report_of, sighting }
import ./helpers {
  add_log, delivered_name, faulty_piece, log, log_id, log_piece, meet, patrol, prepare, received,
  refusal, transfer_of, with_handsets,
}

test "a conflict is reported, and stops the report from traveling" with scenarios {
  with_handsets(() => {
    _ = meet("camp", "asha", 500)
    expect run_command("asha receive -", input: transfer_of(log, [faulty_piece])) == CommandResult {
      exit_code: 3,
      stdout: "{log_id()} log from camp: 56/56 bytes, held (conflict)\n",
      stderr: "patrol: {log_id()} log from camp is held for review\n",
    }

    expect meet("asha", "base", 500) == ""
  })
}

test "add warns if the report that it starts is held" with scenarios {
  with_handsets(() => {
    _ = patrol("camp discard {log_id()}")
    expect run_command("camp receive -", input: transfer_of(log, [faulty_piece])).exit_code == 0
    expect run_command("camp {add_log}") == CommandResult {
      exit_code: 3,
      stdout: "{log_id()}\n",
      stderr: "patrol: {log_id()} log from camp is held for review\n",
    }
  })
}

test "each command that stores bytes warns just when their report is held" with scenarios {
  commands = [add_log, "receive faulty", "receive start", "receive rest"]
  steps = [each(commands), each(commands), each(commands)]
  with_handsets(() => {
    _ = patrol("camp discard {log_id()}")
    write_file("faulty", transfer_of(log, [faulty_piece]))
    write_file("start", transfer_of(log, [log_piece(0, 30)]))
    write_file("rest", transfer_of(log, [log_piece(0, 18), log_piece(26)]))
    for step in steps {
      outcome = run_command("camp {step}")
      is_held = patrol("camp status").contains("held")
      expect outcome.exit_code == if is_held { 3 } else { 0 }
      expect outcome.stderr.contains("is held for review") == is_held
    }
  })
}

test "a reviewer sees both sides of a conflict, and settles it" with scenarios {
  with_handsets(() => {
    id = log_id()
    honest = prepare("camp", "base", 61)
    _ = received("base", transfer_of(log, [faulty_piece]))
    expect run_command("base receive {honest}").exit_code == 3
    expect patrol("base review {id}").lines() == [
      "{id} log from camp: 8/56 bytes, held (conflict)",
      "  bytes 18-25 by camp > bala > base",
      "conflict 1",
      "  from byte 19:",
      `    stored    "en cubs"  bytes 18-25 by camp > bala > base`,
      `    incoming  "wo cubs at "  bytes 0-29 by camp > base`,
    ]

    expect run_command("base settle {id} 2 --keep stored")
      == refusal("the report has no conflict 2")
    expect run_command("asha review {id}") == refusal("this handset has no report with that id")
    _ = patrol("base settle {id} 1 --keep incoming")
    _ = meet("camp", "base", 500)
    _ = patrol("base deliver inbox")
    expect read_file_bytes("inbox/{delivered_name()}") == sighting.bytes
  })
}

test "a reviewer sees a second difference between the same two pieces" with scenarios {
  with_handsets(() => {
    faulty = piece(0, sighting.replace("T-17", "T-71").replace("06:40", "18:40"), ["bala"])
    _ = received("camp", transfer_of(log, [faulty]))
    expect patrol("camp review {log_id()}").lines()[2..] == [
      "conflict 1",
      "  from byte 10:",
      `    stored    "17 with two cubs at the "  bytes 0-55 by camp`,
      `    incoming  "71 with two cubs at the "  bytes 0-55 by camp > bala > camp`,
      "  from byte 50:",
      `    stored    "06:40."  bytes 0-55 by camp`,
      `    incoming  "18:40."  bytes 0-55 by camp > bala > camp`,
      "the stored bytes match the report's checksum",
    ]
  })
}

test "a choice that fails the checksum, or a mistyped id, leaves the report held" with scenarios {
  with_handsets(() => {
    _ = received("camp", transfer_of(log, [faulty_piece]))
    saved = read_file_bytes("camp")
    expect run_command("camp settle {log_id()} 1 --keep incoming")
      == refusal("that fails the report's checksum, so keep the other side or discard it")
    expect run_command("camp discard {log_id()}00").exit_code == 2
    expect read_file_bytes("camp") == saved
  })
}

test "settle doesn't advise the wrong side when the fault is elsewhere" with scenarios {
  with_handsets(() => {
    // The incoming side is right about the time, but doesn't reach the wrong "ten".
    faulty = piece(0, sighting.replace("two", "ten").replace("06:40.", "18"), ["bala"])
    _ = received("base", transfer_of(log, [faulty, log_piece(40)]))
    expect run_command("base settle {log_id()} 1 --keep incoming") == refusal(
      "the report would fail its checksum, though its wrong bytes may be outside this conflict"
    )
  })
}

test "a whole copy that matches the checksum is pointed out, and can't be dropped" with scenarios {
  right = "tiger at gate 4, ref 250742"
  alert = report_of(right, "alert", 4_042_294_344)
  alert_id = "491ed0579b5458ca"
  with_handsets(() => {
    transfer = transfer_of(alert, [piece(0, "tiger at gate 9", ["bala"]), piece(0, right)])
    expect run_command("asha receive -", input: transfer).exit_code == 3

    saved = read_file_bytes("asha")
    expect run_command("asha settle {alert_id} 1 --keep stored")
      == refusal("that fails the report's checksum, so keep the other side or discard it")
    expect read_file_bytes("asha") == saved
    expect patrol("asha review {alert_id}").lines() == [
      "{alert_id} alert from camp: 15/27 bytes, held (conflict)",
      "  bytes 0-14 by camp > bala > asha",
      "conflict 1",
      "  from byte 14:",
      `    stored    "9"  bytes 0-14 by camp > bala > asha`,
      `    incoming  "4, ref 250742"  bytes 0-26 by camp > asha`,
      "  the incoming bytes match the report's checksum",
    ]

    expect patrol("asha settle {alert_id} 1 --keep incoming").lines() == [
      "{alert_id} alert from camp: 27/27 bytes, complete",
      "  bytes 0-26 by camp > asha",
      "the stored bytes match the report's checksum",
    ]
  })
}

test "a right copy that a fragment size divides holds the report, and is pointed out"
    with scenarios {
  with_handsets(() => {
    _ = patrol("base summary -o receipts")
    _ = patrol("camp send receipts -a 500 --fragment-size 16 -o transfer")
    _ = received("base", transfer_of(log, [faulty_piece]))
    expect run_command("base receive transfer").exit_code == 3
    expect patrol("base review {log_id()}").contains("the incoming bytes match")
    expect patrol("base settle {log_id()} 1 --keep incoming")
      .starts_with("{log_id()} log from camp: 56/56 bytes, complete\n")
  })
}

test "a right copy that came divided is pointed out, and can't be dropped" with scenarios {
  alerts = transfer_of(report_of("tiger at gate 4, ref 2463492", "alert", 4_040_197_192), [
    piece(0, "tiger at gate 9, ref 2463499", ["bala"]),
    piece(0, "tiger at gate 4,"),
    piece(16, " ref 2463492"),
  ])
  logs = transfer_of(report_of("all quiet at km 7, ref 146043", "log", 4_040_197_192), [
    piece(0, "all quiet at km 1", ["bala"]),
    piece(0, "all quiet at km 7, r"),
    piece(20, "ef 146043"),
  ])
  counts = transfer_of(report_of("3 cubs at the ford, ref 377060", "count", 4_040_197_192), [
    piece(0, "3 cubs"),
    piece(0, "8 cubs at the fo", ["bala"]),
    piece(16, "rd, ref 377060", ["bala"]),
  ])

  with_handsets(() => {
    outcome = run_command("asha receive -", input: alerts + logs + counts)
    expect outcome.exit_code == 3 and outcome.stderr.contains("held")
    expect outcome.stdout.lines() == [
      "7cfa80c5f5951707 alert from camp: 28/28 bytes, held (conflict)",
      "e9315211118991df log from camp: 26/29 bytes, held (conflict)",
      "43cacff2a1b20a55 count from camp: 20/30 bytes, held (conflict)",
    ]

    for id in ["e9315211118991df", "7cfa80c5f5951707"] {
      expect run_command("asha settle {id} 1 --keep stored")
        == refusal("that fails the report's checksum, so keep the other side or discard it")
    }

    expect patrol("asha review 7cfa80c5f5951707").lines() == [
      "7cfa80c5f5951707 alert from camp: 28/28 bytes, held (conflict)",
      "  bytes 0-27 by camp > bala > asha",
      "conflict 1",
      "  from byte 14:",
      `    stored    "9, ref 2463499"  bytes 0-27 by camp > bala > asha`,
      `    incoming  "4,"  bytes 0-15 by camp > asha`,
      "  the incoming bytes match the report's checksum",
      "conflict 2",
      "  from byte 27:",
      `    stored    "9"  bytes 0-27 by camp > bala > asha`,
      `    incoming  "2"  bytes 16-27 by camp > asha`,
      "  the incoming bytes match the report's checksum",
    ]

    expect patrol("asha settle 7cfa80c5f5951707 1 --keep incoming").lines() == [
      "7cfa80c5f5951707 alert from camp: 28/28 bytes, held (conflict)",
      "  bytes 0-15 by camp > asha",
      "  bytes 16-27 by camp > bala > asha",
      "conflict 1",
      "  from byte 27:",
      `    stored    "9"  bytes 16-27 by camp > bala > asha`,
      `    incoming  "2"  bytes 16-27 by camp > asha`,
      "  the incoming bytes match the report's checksum",
    ]

    expect patrol("asha settle 7cfa80c5f5951707 1 --keep incoming").lines() == [
      "7cfa80c5f5951707 alert from camp: 28/28 bytes, complete",
      "  bytes 0-27 by camp > asha",
      "the stored bytes match the report's checksum",
    ]

    // A divided copy that's wrong can still be dropped.
    expect patrol("asha settle 43cacff2a1b20a55 1 --keep stored").lines() == [
      "43cacff2a1b20a55 count from camp: 20/30 bytes, partial",
      "  bytes 0-5 by camp > asha",
      "  bytes 16-29 by camp > bala > asha",
    ]
  })
}

test "a report that fails its checksum can be discarded and collected again" with scenarios {
  with_handsets(() => {
    _ = received("base", transfer_of(log, [faulty_piece]))
    outcome = run_command("base receive {prepare("camp", "base", 500)}")
    expect outcome.exit_code == 3 and outcome.stdout.ends_with("56/56 bytes, held (checksum)\n")
    _ = patrol("base add log")
    _ = patrol("base discard {log_id()}")
    expect patrol("base status").starts_with("base has 1 report\n")
    expect meet("camp", "base", 500).ends_with("56/56 bytes, complete\n")
  })
}
