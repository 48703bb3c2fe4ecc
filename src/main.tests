// Tests of contacts that break off. They're here since one calls `receive` itself, which is
// private. The commands' other tests are in end_to_end/, by subject.
import server/scenarios {
  CommandResult, read_file_bytes, run_command, set_disk_fault, start_command,
}
import sockets { FakeSignals }
import system { FakeDisk, FakeStdout, FsError }
import tasks
import unix { FakeTerminal, SignalKind }
import ./end_to_end/helpers {
  addressed_log, log, log_acknowledgment, log_id, log_piece, patrol, received, refusal, transfer_of,
  with_handsets,
}

// Runs a scene on a simulated machine that has these files, and whose commands run the real main.
pub fn with_machine(files: [(Str, [u8])], scene: fn()) {
  scenarios.run(main, autostart: false, files: files, scene)
}

test "a contact that breaks off keeps its whole fragments" with scenarios {
  with_handsets(() => {
    transfer = transfer_of(log, [log_piece(0, 9), log_piece(20, 30)])
    expect run_command("asha receive -", input: transfer[..60]) == CommandResult {
      exit_code: 3,
      stdout: "{log_id()} log from camp: 9/56 bytes, partial\n",
      stderr: "patrol: the transfer is damaged or cut short, so only its first 40 bytes were used\n",
    }
  })
}

// Standard input that gives a few bytes at a time, and then fails, or closes if there's no failure.
shared type FakeLink { unread: List<u8>, chunk_size: ChunkSize, failure: FsError? }

type ChunkSize = Int where 1 <= it <= 100

FakeLink is Stdin {
  fn read(edit self, max_bytes: Int) -> Stdin.read {
    if @unread.is_empty() {
      return if @failure is some(reason) { :failed(reason) } else { :closed }
    }

    chunk = copy @unread.first_items(min(@chunk_size, max_bytes))
    @unread.remove_range(0, chunk.size)
    :ok(chunk)
  }

  fn read_into(edit self, edit into: [u8]) -> Stdin.read_into {
    system.copy_input_(@read(into.size), edit into)
  }

  fn open_file(self) -> Stdin.open_file { :stream }
  fn stat_file(self) -> Stdin.stat_file { :stream }
}

type Seventh = Int where 0 <= it < 7
type Envelope = part(Seventh) | word

fn Envelope.sealed(self) -> List<u8> {
  match self {
    :part(index) => transfer_of(addressed_log, [log_piece(8 * index, 8 * index + 8)])
    :word => log_acknowledgment
  }
}

// Some whole envelopes, and maybe the start of one more.
data BrokenTransfer { whole: List<Envelope>, spoiled: Envelope, cut_at: u8 }

fn BrokenTransfer.intact(self) -> List<u8> { @whole.flat_map(envelope => envelope.sealed()) }

fn BrokenTransfer.arrived(self) -> List<u8> {
  last = @spoiled.sealed()
  @intact() + last[..Int(@cut_at) % last.size]
}

test "however its input ends, receive keeps each whole envelope" (
  transfer: BrokenTransfer,
  chunk_size: ChunkSize,
  failure: FsError?,
) with Fs, Disk, FileInfo, FileControl = FakeDisk.new(), Console, Stdout = FakeStdout.new() {
  storage.create("asha", "asha")
  arrived = transfer.arrived()
  with Stdin = FakeLink { unread: arrived, chunk_size, failure },
      Terminal = FakeTerminal { attached: false },
      Signals = FakeSignals.new() {
    if failure is none and arrived == transfer.intact() {
      receive("asha", none)
    } else if arrived.is_empty() {
      expect receive("asha", none) fails io.Error { .. }
    } else {
      expect receive("asha", none) fails NeedsAttention { .. }
    }
  }

  var expected = Handset("asha")
  intake = expected.receive_all(wire.decode_transfer(transfer.intact()).items, Clock.now())
  expect storage.load("asha") == expected
  expect Stdout.out.utf8_lossy().trim() == intake.reports.map(display.arrival).join("\n")
}

table Stop  | signal: SignalKind {
  ctrl_c    | :int
  terminate | :term
  hang_up   | :hup
}

// When the signal comes: during a silence, with the last bytes, or after the link has closed.
type Timing = waiting | reading | saving

test "whenever receive is stopped, it keeps each whole envelope, and ends by the signal" (
  transfer: BrokenTransfer,
  stop: Stop,
  timing: Timing,
  is_repeated: Bool,
) with scenarios {
  with_machine([], () => {
    for store in ["stopped", "closed"] { _ = patrol("{store} init asha") }
    expected = received("closed", transfer.intact())

    set_disk_fault(:slow(10s), optional: true)
    receiver = start_command("stopped receive -")
    _ = tasks.sleep(1s)
    receiver.type_bytes(transfer.arrived())
    if timing == :saving { receiver.close_input() }
    if timing != :reading { _ = tasks.sleep(1s) }
    receiver.signal(stop.signal)
    _ = tasks.sleep(1s)
    if is_repeated { receiver.signal(stop.signal) }

    expect receiver.wait_for_exit(5m) == Int(stop.signal.exit_code())
    expect read_file_bytes("stopped") == read_file_bytes("closed")
    expect receiver.stdout() == expected
    if timing != :saving and not transfer.arrived().is_empty() {
      expect receiver.stderr().contains("cut short")
    }
  })
}

test "a receive that's stopped before its first byte still ends by the signal" with scenarios {
  stop = each(Stop.all)
  with_handsets(() => {
    receiver = start_command("asha receive -")
    _ = tasks.sleep(1s)
    receiver.signal(stop.signal)
    expect receiver.wait_for_exit(1s) == Int(stop.signal.exit_code())
  })
}

test "input that can't be opened or read is a failure" with scenarios {
  with_handsets(() => {
    expect run_command("asha receive typo") == refusal("\"typo\": no such file or folder")
    expect run_command("asha receive .") is CommandResult { exit_code: 1, stdout: "", .. }
  })
}
