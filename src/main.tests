// These tests run the real main on a simulated machine.
import server/scenarios {
  CommandResult, read_file_bytes, run_command, set_disk_fault, start_command, write_file,
}
import sockets { FakeSignals }
import system { FakeDisk, FakeStdout, FsError }
import tasks
import unix { FakeTerminal, SignalKind }
import ./end_to_end/helpers {
  addressed_log, log, log_acknowledgment, log_id, log_piece, patrol, received, refusal, transfer_of,
  with_handsets,
}

// Runs a scene on a simulated machine that has these files, and whose commands run the real main.
pub fn with_machine(files: [(Str, [u8])], scene: fn()) {
  scenarios.run(main, autostart: false, files: files, scene)
}

test "a contact that breaks off keeps its whole fragments" with scenarios {
  with_handsets(() => {
    transfer = transfer_of(log, [log_piece(0, 9), log_piece(20, 30)])
    expect run_command("asha receive -", input: transfer[..60]) == CommandResult {
      exit_code: 3,
      stdout: "{log_id()} log from camp: 9/56 bytes, partial\n",
      stderr: "patrol: the transfer is damaged or cut short, so only its first 40 bytes were used\n",
    }
  })
}

// Standard input that gives a few bytes at a time, and then fails, or closes if there's no failure.
shared type FakeLink { unread: List<u8>, chunk_size: ChunkSize, failure: FsError? }

type ChunkSize = Int where 1 <= it <= 100

FakeLink is Stdin {
  fn read(edit self, max_bytes: Int) -> Stdin.read {
    if @unread.is_empty() {
      return if @failure is some(reason) { :failed(reason) } else { :closed }
    }

    chunk = copy @unread.first_items(min(@chunk_size, max_bytes))
    @unread.remove_range(0, chunk.size)
    :ok(chunk)
  }

  fn read_into(edit self, edit into: [u8]) -> Stdin.read_into {
    system.copy_input_(@read(into.size), edit into)
  }

  fn open_file(self) -> Stdin.open_file { :stream }
  fn stat_file(self) -> Stdin.stat_file { :stream }
}

type Seventh = Int where 0 <= it < 7
type Envelope = part(Seventh) | word

fn Envelope.sealed(self) -> List<u8> {
  match self {
    :part(index) => transfer_of(addressed_log, [log_piece(8 * index, 8 * index + 8)])
    :word => log_acknowledgment
  }
}

// Some whole envelopes, and maybe the start of one more.
data BrokenTransfer { whole: List<Envelope>, spoiled: Envelope, cut_at: u8 }

fn BrokenTransfer.intact(self) -> List<u8> { @whole.flat_map(envelope => envelope.sealed()) }

fn BrokenTransfer.arrived(self) -> List<u8> {
  last = @spoiled.sealed()
  @intact() + last[..Int(@cut_at) % last.size]
}

test "however its input ends, receive keeps each whole envelope" (
  transfer: BrokenTransfer,
  chunk_size: ChunkSize,
  failure: FsError?,
) with Fs, Disk, FileInfo, FileControl = FakeDisk.new(), Console, Stdout = FakeStdout.new() {
  storage.create("asha", "asha")
  arrived = transfer.arrived()
  with Stdin = FakeLink { unread: arrived, chunk_size, failure },
      Terminal = FakeTerminal { attached: false },
      Signals = FakeSignals.new() {
    if failure is none and arrived == transfer.intact() {
      receive("asha", none)
    } else if arrived.is_empty() {
      expect receive("asha", none) fails io.Error { .. }
    } else {
      expect receive("asha", none) fails NeedsAttention { .. }
    }
  }

  var expected = Handset("asha")
  intake = expected.receive_all(wire.decode(transfer.intact()).items, Clock.now())
  expect storage.load("asha") == expected
  expect Stdout.out.utf8_lossy().trim() == intake.reports.map(display.arrival).join("\n")
}

table Stop  | signal: SignalKind {
  ctrl_c    | :int
  terminate | :term
  hang_up   | :hup
}

// When the signal comes: during a silence, with the last bytes, or after the link has closed.
type Timing = waiting | reading | saving

test "whenever receive is stopped, it keeps each whole envelope, and ends by the signal" (
  transfer: BrokenTransfer,
  stop: Stop,
  timing: Timing,
  is_repeated: Bool,
) with scenarios {
  with_machine([], () => {
    for store in ["stopped", "closed"] { _ = patrol("{store} init asha") }
    expected = received("closed", transfer.intact())

    set_disk_fault(:slow(10s), optional: true)
    receiver = start_command("stopped receive -")
    _ = tasks.sleep(1s)
    receiver.type_bytes(transfer.arrived())
    if timing == :saving { receiver.close_input() }
    if timing != :reading { _ = tasks.sleep(1s) }
    receiver.signal(stop.signal)
    _ = tasks.sleep(1s)
    if is_repeated { receiver.signal(stop.signal) }

    expect receiver.wait_for_exit(5m) == Int(stop.signal.exit_code())
    expect read_file_bytes("stopped") == read_file_bytes("closed")
    expect receiver.stdout() == expected
    if timing != :saving and not transfer.arrived().is_empty() {
      expect receiver.stderr().contains("cut short")
    }
  })
}

test "a receive that's stopped before its first byte still ends by the signal" with scenarios {
  stop = each(Stop.all)
  with_handsets(() => {
    receiver = start_command("asha receive -")
    _ = tasks.sleep(1s)
    receiver.signal(stop.signal)
    expect receiver.wait_for_exit(1s) == Int(stop.signal.exit_code())
  })
}

test "input that can't be opened or read is a failure" with scenarios {
  with_handsets(() => {
    expect run_command("asha receive typo") == refusal("\"typo\": no such file or folder")
    expect run_command("asha receive .") is CommandResult { exit_code: 1, stdout: "", .. }
  })
}

test "acknowledgments and addressed reports, byte for byte" with scenarios {
  from_mukki = "R!\u{0}\u{5}sarhi\u{5}mukki\u{5}photox\u{208}\u{87}\u{f};~\u{13}\u{c}+\u{7ed}\\\"s"
    + "\u{f}}FB\u{5}mukki\u{3}log(\u{208}\u{85}\u{f}aJ\"zWAW9\u{0}\u{0}patrol 308069: all q"
    + "uiet along the river\u{1f}q\u{14}\u{12}"
  base_summary = "T\u{5}\u{540}\u{42a}\u{6}ZluiK\u{a}\u{9}base-camp-sh}S\u{0}\u{0}\u{0}\u{0}\u{0}"
  from_camp = "R!\u{0}\u{5}sarhi\u{5}mukki\u{5}photox\u{208}\u{87}\u{f};~\u{13}\u{c}+\u{7ed}\\\"s"
    + "\u{f}}F@\u{0}\u{9}base-camp\u{4}camp\u{5}alert\u{1a}\u{208}\u{86}\u{f}\u{2}^\u{b}um"
    + "\u{a}\u{1b}D\u{0}\u{0}tiger at gate 4, ref 13874Z'0\\F3\u{5}mukki\u{3}log(\u{208}"
    + "\u{85}\u{f}aJ\"zWAW9\u{0}\u{1}\u{4}camppatrol 308069: all q\u{37b}V~"
  farid_summary =
    "T\u{5}\u{540}\u{42a}\u{6}ZluiK\u{e}\u{5}farid]\u{5}U\u{6}\u{b}o\u{7}P=rO\u{15}S\u{0}"
      + "\u{0}\u{0}\u{0}\u{0}"
  to_farid = "R$\u{0}\u{9}base-camp\u{4}camp\u{5}alert\u{1a}\u{208}\u{86}\u{f}\u{2}^\u{b}um\u{a}"
    + "\u{1b}D\u{171}?VF=\u{5}mukki\u{3}log(\u{208}\u{85}\u{f}aJ\"zWAW9\u{0}\u{2}\u{4}camp"
    + "\u{9}base-camppatrol 308069: all qr&\u{290}"

  with_machine([("alert", "tiger at gate 4, ref 13874")], () => {
    expect patrol("camp init camp") == "" and patrol("base init base-camp") == ""
    expect patrol("camp add alert --to base-camp --expires 2098-01-10T12:59:52Z")
      == "2f9e0d7b56224429\n"
    write_file("from-mukki", from_mukki)
    expect patrol("camp receive from-mukki").lines() == [
      "5d0555060b6f0750 photo from mukki to sarhi: 0/120 bytes, acknowledged",
      "d58a6be88ad331ac log from mukki: 40/40 bytes, complete",
    ]

    write_file("receipts", base_summary)
    expect patrol("camp send receipts -a 166 -o -") == from_camp
    write_file("from-camp", from_camp)
    expect patrol("base receive from-camp").lines() == [
      "5d0555060b6f0750 photo from mukki to sarhi: 0/120 bytes, acknowledged",
      "2f9e0d7b56224429 alert from camp to base-camp: 26/26 bytes, acknowledged",
      "d58a6be88ad331ac log from mukki: 20/40 bytes, partial",
    ]

    write_file("receipts", farid_summary)
    expect patrol("base send receipts -a 500 -o -") == to_farid
    expect patrol("base status").lines() == [
      "base-camp has 3 reports",
      "ID                FROM   TO         NAME   BYTES  EXPIRES               STATE",
      "5d0555060b6f0750  mukki  sarhi      photo  0/120  2098-02-03T19:32:24Z  acknowledged",
      "2f9e0d7b56224429  camp   base-camp  alert  26/26  2098-01-10T12:59:52Z  acknowledged",
      "d58a6be88ad331ac  mukki  -          log    20/40  2097-12-17T06:27:20Z  partial",
    ]
  })
}

test "fragments of a given size, byte for byte" with scenarios {
  to_asha = "R!\u{0}\u{5}sarhi\u{5}mukki\u{5}photox\u{208}\u{87}\u{f};~\u{13}\u{c}+\u{7ed}\\"
    + "\"s\u{f}}FB\u{5}mukki\u{3}logd\u{208}\u{85}\u{f}10003098\u{0}\u{0}patrol 1002830, pugmar"
    + "ks 100211 km 20127\u{2}K\u{7f}YF)\u{5}mukki\u{3}logd\u{208}\u{85}\u{f}10003098(\u{1}"
    + "\u{4}bala ref 10129GSO@FB\u{0}\u{9}base-camp\u{4}camp\u{5}alert\u{1c}\u{208}\u{86}\u{f}V"
    + "\u{11}#5\u{14}Z\u{1d8}\u{0}\u{0}tiger at gate 4, ref 1050870:\u{15}?r"
  base_summary = "T\u{5}\u{540}\u{42a}\u{6}ZluiK\u{a}\u{9}base-camp-sh}S\u{0}\u{0}\u{0}\u{0}\u{0}"
  to_base = "R!\u{0}\u{5}sarhi\u{5}mukki\u{5}photox\u{208}\u{87}\u{f};~\u{13}\u{c}+\u{7ed}\\"
    + "\"s\u{f}}F;\u{0}\u{9}base-camp\u{4}camp\u{5}alert\u{1c}\u{208}\u{86}\u{f}V\u{11}#5\u{14}"
    + "Z\u{1d8}\u{0}\u{1}\u{4}ashatiger at gate 4,ui(\u{9}F7\u{0}\u{9}base-camp\u{4}camp\u{5}al"
    + "ert\u{1c}\u{208}\u{86}\u{f}V\u{11}#5\u{14}Z\u{1d8}\u{10}\u{1}\u{4}asha ref 1050870Rq~|F/"
    + "\u{5}mukki\u{3}logd\u{208}\u{85}\u{f}10003098\u{0}\u{1}\u{4}ashapatrol 1002830, \u{6}=Lo"
    + "F/\u{5}mukki\u{3}logd\u{208}\u{85}\u{f}10003098\u{10}\u{1}\u{4}ashapugmarks 100211 \""
    + "\u{1c}\u{0}IF'\u{5}mukki\u{3}logd\u{208}\u{85}\u{f}10003098 \u{1}\u{4}ashakm 20127P\u{9}"
    + ">qF.\u{5}mukki\u{3}logd\u{208}\u{85}\u{f}10003098(\u{2}\u{4}bala\u{4}asha ref 10129"
    + "\u{451a}^"
  has_20 = "S\u{b}In\u{ca}\u{8}\u{21e}/\u{1}\u{0}\u{14}\u{9}6N7"
  after_20 = "F/\u{5}mukki\u{3}logd\u{208}\u{85}\u{f}10003098\u{14}\u{1}\u{4}ashaarks 100211 k"
    + "m 21|KQF#\u{5}mukki\u{3}logd\u{208}\u{85}\u{f}10003098$\u{1}\u{4}asha0127\u{672}%GF."
    + "\u{5}mukki\u{3}logd\u{208}\u{85}\u{f}10003098(\u{2}\u{4}bala\u{4}asha ref 10129\u{451a}^"
  has_none = "S\u{0}\u{0}\u{0}\u{0}\u{0}"
  undivided = "FG\u{5}mukki\u{3}logd\u{208}\u{85}\u{f}10003098\u{0}\u{1}\u{4}ashapatrol 1002830"
    + ", pugmarks 100211 km 20127\u{4fbc}@F.\u{5}mukki\u{3}logd\u{208}\u{85}\u{f}10003098(\u{2}"
    + "\u{4}bala\u{4}asha ref 10129\u{451a}^"

  with_machine([("transfer", to_asha)], () => {
    expect patrol("asha init asha") == "" and patrol("base init base-camp") == ""
    expect patrol("asha receive transfer").lines() == [
      "5d0555060b6f0750 photo from mukki to sarhi: 0/120 bytes, acknowledged",
      "496ec38a08c89e2f log from mukki: 50/100 bytes, partial",
      "6c46b061e1984826 alert from camp to base-camp: 28/28 bytes, complete",
    ]

    send_by_size = "asha send - -a 2000 -o - --fragment-size"
    expect run_command("{send_by_size} 16", input: base_summary) == CommandResult {
      stdout: to_base,
      stderr: "6 fragments in 368 of 2000 bytes, with 0 left to send\n",
    }

    expect run_command("{send_by_size} 16", input: has_20) == CommandResult {
      stdout: after_20,
      stderr: "3 fragments in 146 of 2000 bytes, with 0 left to send\n",
    }

    expect run_command("{send_by_size} 40", input: has_none) == CommandResult {
      stdout: undivided,
      stderr: "2 fragments in 129 of 2000 bytes, with 0 left to send\n",
    }

    broken_off = run_command("base receive -", input: to_base.bytes[..301])
    expect broken_off.exit_code == 3 and broken_off.stderr.contains("cut short")
    expect broken_off.stdout.lines() == [
      "5d0555060b6f0750 photo from mukki to sarhi: 0/120 bytes, acknowledged",
      "6c46b061e1984826 alert from camp to base-camp: 28/28 bytes, acknowledged",
      "496ec38a08c89e2f log from mukki: 32/100 bytes, partial",
    ]
  })
}
