// patrol STORE COMMAND: the command line, and the files that each command reads and writes.
import cli
import error
import io
import ./display
import ./fragments { Name, UnixTime }
import ./storage
import ./wire

// Carries field reports between handsets, in fragments that fit brief radio contacts.
data Options {
  store: cli.File,  // the file that holds this handset's fragments
  command: Command,
}

type Command =
  | init(handset: Name)              // create the store of a handset with this name
  | add(file: cli.File, AddOptions)  // start a report on its way, and print its id
  | status                           // list the reports that this handset has

data AddOptions {
  name: Name?,       // what to call the report, if not by its file's name
  expires: Moment?,  // when it stops traveling, if not in 7 days
}

Options is cli.Cli { store as "STORE", command as "COMMAND" }
AddOptions is cli.Cli { name as "--name NAME", expires as "--expires TIME" }

const default_lifetime = 168h

fn main() -> u8 {
  options = cli.read<Options>("patrol") catch e { return cli.report(e) }
  run(options.store.path(), options.command) catch e { return io.report(1, "patrol: {e}") }
  0
}

fn run(store: Path, command: Command) {
  match command {
    :init(name) => storage.create(store, name)
    :add(file, options) => add(store, file, options)
    :status => io.write_stdout(display.status(storage.load(store), Clock.now()))
  }
}

fn add(store: Path, file: cli.File, options: AddOptions) {
  contents = io.read(file.path())
  if contents.is_empty() { fail error.other("the report is empty") }
  name = options.name
    else Name.of(file_name(file))
    else fail error.other("the file's name can't be a report's, so give one with --name")

  now = Clock.now()
  seconds = (options.expires else (now + default_lifetime)).seconds()
  if seconds <= now.seconds() { fail error.other("the expiry has already passed") }
  expiry = UnixTime.of(seconds) else fail error.other("the expiry isn't between 1970 and 9999")

  report = storage.change(store, (edit handset) => handset.originate(name, contents, expiry))
  Console.print("{wire.id_of(report)}")
}

fn file_name(file: cli.File) -> Text {
  path = file.text()
  if path.find_last('/') is some(slash) { path[slash + 1..] } else { path }
}
