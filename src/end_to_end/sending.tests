// A contact: what `send` writes for a summary, and where it may write it.
import server/scenarios { CommandResult, read_file_bytes, run_command, write_file }
import ../samples { piece, sighting }
import ./helpers {
  log, log_id, log_piece, meet, patrol, prepare, received, refusal, transfer_of, with_handsets,
}

test "two carriers split a report in different places, and the base merges them" with scenarios {
  with_handsets(() => {
    expect meet("camp", "asha", 71) == "{log_id()} log from camp: 40/56 bytes, partial\n"
    _ = meet("camp", "bala", 500)
    _ = meet("asha", "base", 46)

    // Both answer the same summary, so they overlap.
    from_asha = prepare("asha", "base", 500)
    from_bala = prepare("bala", "base", 500)
    expect patrol("base receive {from_asha}").ends_with("40/56 bytes, partial\n")
    expect patrol("base receive {from_bala}").ends_with("56/56 bytes, complete\n")
    expect read_file_bytes(prepare("bala", "base", 500))?.size == 0
  })
}

test "send writes the missing bytes and nothing else, to a file or a pipe" with scenarios {
  with_handsets(() => {
    _ = received("asha", transfer_of(log, [log_piece(10, 20)]))
    missing = transfer_of(log, [log_piece(0, 10), log_piece(20)])
    write_file("camp-asha", "left from a longer contact ".repeat(20))
    expect read_file_bytes(prepare("camp", "asha", 500)) == missing
    expect patrol("camp send receipts -a 500 -o -") == missing.utf8_lossy()
  })
}

test "send says what's left, and refuses a bad summary, allowance or output" with scenarios {
  with_handsets(() => {
    _ = patrol("asha summary -o receipts")
    expect run_command("camp send receipts -a 41 -o out")
      == CommandResult { stderr: "1 fragment in 41 of 41 bytes, with 46 left to send\n" }
    expect run_command("camp send out -a 41 -o again")
      == refusal("the peer's summary is damaged, or isn't a summary")
    expect run_command("camp send receipts -a -1 -o out").exit_code == 2
    expect run_command("camp send receipts -a 41 -o ./camp")
      == refusal("the output would overwrite the store")
  })
}

test "an output never replaces another handset's store" with scenarios {
  command = each("asha summary", "asha send receipts -a 500")
  with_handsets(() => {
    _ = patrol("camp summary -o receipts")
    saved = read_file_bytes("camp")
    expect run_command("{command} -o camp")
      == refusal("the output would overwrite another handset's store")
    expect read_file_bytes("camp") == saved
  })
}

test "a fragment size that isn't a whole number of at least 1 writes nothing" with scenarios {
  size = each("0", "-1", "1.5", "16k", "")
  with_handsets(() => {
    _ = patrol("asha summary -o receipts")
    outcome = run_command("camp send receipts -a 500 -o {each("out", "-")} --fragment-size={size}")
    expect outcome.exit_code == 2 and outcome.stderr.contains("fragment-size")
    expect outcome.stdout == "" and read_file_bytes("out") is none
  })
}

test "a fragment size is for one contact, and isn't stored or passed on" with scenarios {
  with_handsets(() => {
    saved = read_file_bytes("camp")
    _ = patrol("asha summary -o receipts")
    _ = patrol("camp send receipts -a 500 --fragment-size 16 -o transfer")
    _ = patrol("asha receive transfer")
    expect read_file_bytes("camp") == saved
    expect read_file_bytes(prepare("asha", "base", 500))
      == transfer_of(log, [piece(0, sighting, ["asha"])])
  })
}
