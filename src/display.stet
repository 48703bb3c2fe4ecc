// Text for the person who holds the handset.
import time
import unicode
import ./assemblies { Assembly }
import ./handsets { Handset }
import ./wire

pub fn status(handset: Handset, now: Moment) -> Text {
  title = "{handset.name} has {handset.assemblies.size.with_noun("report", "reports")}\n"
  if handset.assemblies.is_empty() { return title }

  var rows: List<List<Text>> = [["ID", "FROM", "NAME", "BYTES", "EXPIRES", "STATE"]]
  for report, assembly in handset.assemblies {
    expiry = time.format(Moment.from_seconds(report.expiry)).replace(".000Z", "Z")
    rows.push([
      "{wire.id_of(report)}",
      report.origin,
      report.name,
      progress(assembly),
      if report.is_expired(now) { "expired" } else { expiry },
      assembly.state().label,
    ])
  }

  title + unicode.format_table(rows, [])
}

fn progress(assembly: Assembly) -> Text {
  "{assembly.merged.pieces.sum(piece => piece.bytes.size)}/{assembly.report.size}"
}
