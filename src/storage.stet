// A handset's store is one file, which each change replaces whole.
import bytes
import error
import io
import ./envelopes
import ./fragments { Name }
import ./handsets { Handset }

// Fails if the file already exists.
pub fn create(store: Path, name: Name) { io.save_new(store, encode(Handset(name))) }

pub fn load(store: Path) -> Handset { decode(io.read(store)) }

// Returns true if the file is any handset's store. A pipe or a device isn't read.
pub fn is_store(path: Path) -> Bool {
  if io.stat(path)?.kind != :file { return false }
  saved = io.read(path)
  _ = envelopes.open(:store, saved) catch _ { return false }
  true
}

// Changes the store while other runs wait, and returns what `apply` did. `apply` is called again
// if another program replaces the file meanwhile.
pub fn change<T: Owned>(store: Path, apply: readonly fn(edit Handset) -> T fails error.Error) -> T {
  var outcome: T? = none
  io.update(store, saved => {
    var handset = decode(saved else fail io.error(store, :missing))
    outcome = some(apply(edit handset))
    encode(handset)
  })

  outcome else panic("an update that succeeds has called its closure")
}

fn encode(handset: Handset) -> List<u8> { envelopes.seal(:store, bytes.encode(handset)) }

fn decode(saved: [u8]) -> Handset {
  body = envelopes.open(:store, saved) catch _ {
    fail error.other("the store is damaged, or isn't a handset's store")
  }

  bytes.try_decode<Handset>(body)
    else fail error.other("this version of patrol can't read the store")
}
