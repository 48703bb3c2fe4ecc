// When a report stops traveling, by this handset's clock or by the peer's.
import tasks
import server/scenarios { CommandResult, main_host, read_file_bytes, run_command, write_file }
import ../samples { piece, report_of }
import ../summaries
import ./by_hand
import ./helpers {
  add_log, faulty_piece, log, log_id, meet, patrol, prepare, received, transfer_of, with_handsets,
}

test "a report travels for seven days unless it says otherwise" with scenarios {
  with_handsets(() => {
    _ = patrol("asha add log")
    _ = tasks.sleep(167h)
    late = prepare("asha", "base", 500)
    _ = tasks.sleep(1h)
    expect patrol("base receive {late}") == "ignored 1 expired fragment\n"
    expect meet("asha", "base", 500) == ""
    expect patrol("asha status").contains("56/56  expired  complete")
  })
}

test "a report that has expired only for the peer doesn't crowd out a live one" with scenarios {
  with_handsets(() => {
    _ = patrol("camp add log --name weekly")

    // The base's clock is a week ahead of the camp's.
    main_host().move_clock(168h)
    _ = patrol("base summary -o receipts")
    main_host().move_clock(-168h)
    _ = patrol("camp send receipts -a 90 -o transfer")
    main_host().move_clock(168h)
    expect patrol("base receive transfer") == "{log_id()} log from camp: 56/56 bytes, complete\n"
  })
}

test "the summary's time counts from the second of expiry, for that one transfer" with scenarios {
  no_time = by_hand.no_receipts
  at_expiry = by_hand.time(4_040_197_192, crc: 0x58e7aaa1) + by_hand.no_receipts
  a_second_before = by_hand.time(4_040_197_191, crc: 0xdab73d70) + by_hand.no_receipts

  quiet = "patrol 35182: all quiet along the river"
  tiger = "tiger at gate 4, ref 250742"
  expiring = report_of(quiet, "log", 4_040_197_192)
  lasting = report_of(tiger, "alert", 4_042_294_344)
  with_handsets(() => {
    transfer = transfer_of(lasting, [piece(0, tiger)]) + transfer_of(expiring, [piece(0, quiet)])
    _ = received("asha", transfer)
    saved = read_file_bytes("asha")
    expect run_command("asha send - -a 70 -o -", input: at_expiry) == CommandResult {
      stdout: transfer_of(lasting, [piece(0, tiger, ["asha"])]).utf8_lossy(),
      stderr: "1 fragment in 65 of 70 bytes, with 0 left to send\n"
        + "1 report has expired by the peer's clock\n",
    }

    expect read_file_bytes("asha") == saved
    for summary in [a_second_before, no_time] {
      expect run_command("asha send - -a 70 -o -", input: summary) == CommandResult {
        stdout: transfer_of(expiring, [piece(0, quiet.trim_suffix("river"), ["asha"])])
          .utf8_lossy(),
        stderr: "1 fragment in 70 of 70 bytes, with 32 left to send\n",
      }
    }
  })
}

test "send counts what only the peer's clock has expired, however far ahead it is" with scenarios {
  time: u64 = each(4_000_000_000, 253_402_300_800, u64.max_value())
  with_handsets(() => {
    // One report is held, one is ready to go, and one has expired by both clocks.
    _ = received("camp", transfer_of(log, [faulty_piece]))
    _ = patrol("camp {add_log} --name ready")
    _ = patrol("camp add log --name weekly")
    _ = tasks.sleep(168h)
    write_file("receipts", summaries.encode(summaries.Summary { time }))
    expect run_command("camp send receipts -a 500 -o -") == CommandResult {
      stderr: "0 fragments in 0 of 500 bytes, with 0 left to send\n"
        + "2 reports have expired by the peer's clock\n",
    }
  })
}
