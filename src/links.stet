// Reads what a peer sends, from a file or over a link that can break at any time.
import io

// The bytes that arrived, and the failure that ended them, if the input didn't end normally.
pub data Reception { bytes: List<u8>, failure: io.Error? }

// Reads standard input if there's no path. It fails only if no byte has arrived.
pub fn read(path: Path?) -> Reception {
  var reader = io.reader_or_stdin(path), bytes = List<u8>()
  read_rest(edit reader, edit bytes) catch e {
    if bytes.is_empty() { fail e }
    return Reception { bytes, failure: e }
  }

  Reception { bytes, failure: none }
}

// Like `read`, for input that's of no use in part.
pub fn read_whole(path: Path?) -> List<u8> {
  reception = read(path)
  if reception.failure is some(failure) { fail failure }
  reception.bytes
}

fn read_rest(edit reader: io.Reader, edit bytes: List<u8>) {
  while reader.next() is some(chunk) { bytes.extend(chunk) }
}
