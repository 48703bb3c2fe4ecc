// patrol STORE COMMAND: the command line, and the files that each command reads and writes.
import cli
import error
import io
import ./assemblies { Assembly, Side }
import ./deliveries
import ./display
import ./envelopes { Malformed }
import ./fragments { Name, Report, UnixTime }
import ./handsets { Handset }
import ./links
import ./mosaics { Mosaic }
import ./storage
import ./summaries
import ./transfers { FragmentSize }
import ./wire { ReportId }

// Carries field reports between handsets, in fragments that fit brief radio contacts.
data Options {
  store: cli.File,  // the file that holds this handset's fragments
  command: Command,
}

type Command =
  | init(handset: Name)  // create the store of a handset with this name
  | add(file: cli.File, AddOptions)  // start a report on its way, and print its id
  | summary(SummaryOptions)  // write a receipt summary for a peer
  | send(summary: cli.FileOrDash, SendOptions)  // write a transfer for the peer with this summary
  | receive(transfer: cli.FileOrDash)  // merge a transfer into the store
  | deliver(folder: cli.File)  // write each complete report to a file in this folder
  | status  // list the reports that this handset has
  | review(id: ReportId)  // show a report's pieces, routes and conflicts
  | settle(id: ReportId, conflict: ConflictNumber, SettleOptions)  // decide one conflict
  | discard(id: ReportId)  // forget a report
  | prune  // forget expired reports that aren't held or waiting to be delivered here

type ConflictNumber = Size where it >= 1

data AddOptions {
  name: Name?,       // what to call the report, if not by its file's name
  expires: Moment?,  // when it stops traveling, if not in 7 days
  to: Name?,         // the one handset that may deliver it
}

data SummaryOptions {
  out: cli.FileOrDash,  // where to write it, or - for standard output
}

data SendOptions {
  allowance: Size,               // the most bytes that the contact can carry, headers included
  fragment_size: FragmentSize?,  // the most bytes of a report that one fragment may carry
  out: cli.FileOrDash,           // where to write it, or - for standard output
}

data SettleOptions {
  keep: Side,  // whose bytes are right
}

Options is cli.Cli { store as "STORE", command as "COMMAND" }

AddOptions is cli.Cli {
  name as "--name NAME", expires as "--expires TIME", to as "--to HANDSET"
}

SummaryOptions is cli.Cli { out as "-o --out FILE" }

SendOptions is cli.Cli {
  allowance as "-a --allowance BYTES",
  fragment_size as "--fragment-size BYTES",
  out as "-o --out FILE"
}

SettleOptions is cli.Cli { keep as "--keep" }

const default_lifetime = 168h

// The command did all that it could, but someone should look at these.
data NeedsAttention { warnings: List<Text> }

// Files are written only in these places.
claim never uses files except [
  files.read,
  storage.create,
  storage.change,
  write_output,
  io.make_folders,
  deliveries.write_file_if_missing,
]

claim never uses write_output except [summarize, send]
claim never uses deliveries.write_and_record except [deliver]
claim never uses deliveries.write_complete_reports except [deliveries.write_and_record]
claim never uses deliveries.write_file_if_missing except [deliveries.write_complete_reports]

// Stored bytes are replaced or removed only by `settle`, `discard` and `prune`.
claim never uses Mosaic.overwrite except [Assembly.settle]
claim never uses Assembly.settle except [settle]
claim never uses Handset.discard except [discard]
claim never uses Handset.prune except [prune]

// Only receiving and settling make a report acknowledged, and only delivering records a delivery.
claim never uses Assembly.acknowledge except [Handset.receive_all, Handset.settle]
claim never uses Assembly.mark_delivered except [Handset.record_delivery]
claim never uses Handset.record_delivery except [deliveries.write_and_record]

fn main() -> u8 {
  options = cli.read<Options>("patrol") catch e { return cli.report(e) }
  run(options.store.path(), options.command) catch e {
    NeedsAttention(attention) = e else return io.report(1, "patrol: {e}")
    for warning in attention.warnings { io.print_error("patrol: {warning}") }
    return 3
  }

  0
}

fn run(store: Path, command: Command) {
  match command {
    :init(name) => storage.create(store, name)
    :add(file, options) => add(store, file, options)
    :summary(options) => summarize(store, options.out.path())
    :send(summary, options) => send(store, summary.path(), options)
    :receive(transfer) => receive(store, transfer.path())
    :deliver(folder) => deliver(store, folder.path())
    :status => io.write_stdout(display.status(storage.load(store), Clock.now()))
    :review(id) => review(store, id)
    :settle(id, conflict, options) => settle(store, id, conflict, options.keep)
    :discard(id) => discard(store, id)
    :prune => prune(store)
  }
}

fn add(store: Path, file: cli.File, options: AddOptions) {
  contents = io.read(file.path())
  if contents.is_empty() { fail error.other("the report is empty") }
  name = options.name
    else Name.of(file_name(file))
    else fail error.other("the file's name can't be a report's, so give one with --name")

  now = Clock.now()
  seconds = (options.expires else (now + default_lifetime)).seconds()
  if seconds <= now.seconds() { fail error.other("the expiry has already passed") }
  expiry = UnixTime.of(seconds) else fail error.other("the expiry isn't between 1970 and 9999")

  progress = storage.change(store, (edit handset) => {
    if options.to == handset.name {
      fail error.other("a handset can't address a report to itself")
    }

    report = handset.originate(name, contents, expiry, options.to)
    handset.assemblies[report].progress()
  })

  Console.print("{wire.id_of(progress.report)}")
  if progress.state.is_held {
    fail NeedsAttention { warnings: [display.held(progress.report)] }
  }
}

fn file_name(file: cli.File) -> Text {
  path = file.text()
  if path.find_last('/') is some(slash) { path[slash + 1..] } else { path }
}

fn summarize(store: Path, out: Path?) {
  claim before write_output(_, _, written) {
    last Handset.summary returned summary and written == summaries.summary_layout(summary)
  }

  write_output(store, out, summaries.encode(storage.load(store).summary(Clock.now())))
}

fn send(store: Path, summary: Path?, options: SendOptions) {
  claim before write_output(_, _, written) { written.size <= options.allowance }
  claim write_output.calls.size <= 1
  claim if succeeds { write_output returned _ }
  claim never uses Stdout except [write_output]
  claim never uses files except [files.read, write_output]

  // What's written is the plan for this store, this summary, this moment and these options.
  claim before transfers.plan(handset, peer, allowance, now, fragment_size) {
    last storage.load returned loaded
      and identical(handset, loaded)
      and last summaries.decode returned decoded
      and identical(peer, decoded)
      and last Clock.now returned time
      and now == time
      and allowance == options.allowance
      and fragment_size == options.fragment_size
  }

  claim before write_output(_, _, written) {
    last transfers.plan returned transfer and written == transfer.bytes
  }

  // The rules hold of the items as the peer will read them.
  claim before write_output(_, _, written) {
    if wire.decode_transfer(written) returns arriving {
      last transfers.plan(handset, peer, _, now, _) returned _
        and arriving.damaged_at is none
        and transfers.are_within(arriving.items, options.fragment_size)
        and every item in arriving.items { transfers.is_sendable(item, handset, peer, now) }
    }
  }

  peer = summaries.decode(links.read_whole(summary)) catch Malformed(_) {
    fail error.other("the peer's summary is damaged, or isn't a summary")
  }

  handset = storage.load(store)
  now = Clock.now()
  transfer = transfers.plan(handset, peer, options.allowance, now, options.fragment_size)
  write_output(store, options.out.path(), transfer.bytes)
  io.print_error(display.sent(transfer, options.allowance))

  expired = transfers.expired_only_for_peer(handset, peer, now)
  if expired > 0 { io.print_error(display.expired_for_peer(expired)) }
}

fn receive(store: Path, transfer: Path?) {
  claim before Handset.receive_all(_, incoming, _) {
    last wire.decode_transfer returned arrived and incoming == arrived.items
  }

  claim if succeeds { Handset.receive_all returned _ }

  var warnings = List<Text>()
  intake = links.read_and_keep(transfer, (take reception) => {
    if reception.failure is some(failure) { warnings.push(display.cut_short(failure)) }

    decoded = wire.decode_transfer(reception.bytes)
    _ = take reception  // This frees its bytes before the store is loaded.
    if decoded.damaged_at is some(position) { warnings.push(display.damaged(position)) }

    now = Clock.now()
    storage.change(store, (edit handset) => handset.receive_all(decoded.items, now))
  })

  for progress in intake.reports {
    Console.print(display.arrival(progress))
    if progress.state.is_held { warnings.push(display.held(progress.report)) }
  }

  if intake.expired > 0 { Console.print(display.ignored(intake.expired)) }
  if not warnings.is_empty() { fail NeedsAttention { warnings } }
}

fn deliver(store: Path, folder: Path) {
  warnings = deliveries.write_and_record(store, folder)
  if not warnings.is_empty() { fail NeedsAttention { warnings } }
}

fn review(store: Path, id: ReportId) {
  handset = storage.load(store)
  io.write_stdout(display.review(handset.assemblies[find_report(handset, id)]))
}

fn settle(store: Path, id: ReportId, conflict: ConflictNumber, keep: Side) {
  remaining = storage.change(store, (edit handset) => {
    report = find_report(handset, id)
    handset.settle(report, conflict - 1, keep) catch e {
      fail error.other(display.refusal(e, conflict))
    }

    display.review(handset.assemblies[report])
  })

  io.write_stdout(remaining)
}

fn discard(store: Path, id: ReportId) {
  storage.change(store, (edit handset) => handset.discard(find_report(handset, id)))
}

fn prune(store: Path) {
  now = Clock.now()
  pruning = storage.change(store, (edit handset) => handset.prune(now))
  Console.print(display.pruned(pruning))
}

fn find_report(handset: Handset, id: ReportId) -> Report {
  handset.find(id) else fail error.other("this handset has no report with that id")
}

fn write_output(store: Path, out: Path?, contents: [u8]) {
  claim before io.save_or_print(target, _) {
    if target is some(path) { last storage.is_store(path) returned false }
  }

  if out is some(path) {
    if io.is_same_file(path, store) { fail error.other("the output would overwrite the store") }
    if storage.is_store(path) {
      fail error.other("the output would overwrite another handset's store")
    }
  }

  io.save_or_print(out, write => write(contents))
}
