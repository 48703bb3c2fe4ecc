// Which reports a handset writes out as files, and when one counts as delivered.
import io
import ./assemblies { Assembly }
import ./display
import ./fragments { Report }
import ./handsets { Handset }
import ./storage
import ./wire

// Writes the reports' files, and then records in the store that those to this handset are
// delivered. Returns a warning for each thing that it couldn't do.
pub fn write_and_record(store: Path, folder: Path) -> List<Text> {
  claim before Handset.record_delivery(_, report) {
    last write_complete_reports returned delivery and delivery.unrecorded.has(report)
  }

  var delivery = write_complete_reports(store, folder)
  if not delivery.unrecorded.is_empty() {
    storage.change(store, (edit handset) => {
      for report in delivery.unrecorded { handset.record_delivery(report) }
    }) catch e {
      delivery.warnings.push("couldn't record the delivery: {e}")
    }
  }

  delivery.warnings
}

// `unrecorded` has the reports to this handset whose files are there, though its store doesn't say
// so.
data Delivery { unrecorded: List<Report>, warnings: List<Text> }

// Skips the reports that are addressed to other handsets, and doesn't change the store.
fn write_complete_reports(store: Path, folder: Path) -> Delivery {
  claim if succeeds {
    every delivered in result.unrecorded { write_file_if_missing(report: delivered) returned _ }
  }

  claim before write_file_if_missing(_, report, written) {
    last Assembly.contents(assembly) returned some(whole)
      and assembly.report == report
      and written == whole
  }

  claim before write_file_if_missing(_, _, _) {
    last storage.load returned loaded
      and last Assembly.contents(assembly) returned _
      and (assembly.report.addressee is none or assembly.report.addressee == loaded.name)
  }

  handset = storage.load(store)
  io.make_folders(folder)
  var unrecorded = List<Report>(), warnings = List<Text>()
  for report, assembly in handset.assemblies {
    if report.addressee is some(addressee) and addressee != handset.name { continue }
    contents = assembly.contents() else {
      if assembly.state().is_held { warnings.push(display.held(report)) }
      continue
    }

    write_file_if_missing(folder, report, contents) catch e {
      warnings.push("couldn't deliver {e}")
      continue
    }

    if report.is_addressed_to(handset.name) and not assembly.is_delivered {
      unrecorded.push(report)
    }
  }

  Delivery { unrecorded, warnings }
}

// Writes a report's file and prints its name, unless it's already there. A file with other contents
// is never replaced.
fn write_file_if_missing(folder: Path, report: Report, contents: [u8]) {
  claim if succeeds {
    io.save_new(data: contents) returned _ or (last io.read returned found and found == contents)
  }

  name = "{wire.id_of(report)}-{report.origin}-{report.name}"
  path: Path = "{folder}/{name}"
  if io.exists(path) and io.read(path) == contents {
    // The run that wrote it may have been killed before its name reached the disk.
    io.sync_parent(path)
    return
  }

  io.save_new(path, contents)
  Console.print(name)
}
