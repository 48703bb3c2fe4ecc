// Text for the person who holds the handset.
import time
import unicode
import ./assemblies { Progress }
import ./fragments { Report }
import ./handsets { Handset }
import ./transfers { Transfer }
import ./wire

pub fn status(handset: Handset, now: Moment) -> Text {
  title = "{handset.name} has {handset.assemblies.size.with_noun("report", "reports")}\n"
  if handset.assemblies.is_empty() { return title }

  var rows: List<List<Text>> = [["ID", "FROM", "NAME", "BYTES", "EXPIRES", "STATE"]]
  for report, assembly in handset.assemblies {
    expiry = time.format(Moment.from_seconds(report.expiry)).replace(".000Z", "Z")
    progress = assembly.progress()
    rows.push([
      "{wire.id_of(report)}",
      report.origin,
      report.name,
      "{progress.received}/{report.size}",
      if report.is_expired(now) { "expired" } else { expiry },
      progress.state.label,
    ])
  }

  title + unicode.format_table(rows, [])
}

pub fn sent(transfer: Transfer, allowance: Size) -> Text {
  count = transfer.fragments.size.with_noun("fragment", "fragments")
  "{count} in {transfer.bytes.size} of {allowance} bytes, with {transfer.unsent} left to send"
}

pub fn arrival(progress: Progress) -> Text {
  "{label(progress.report)}: {progress.received}/{progress.report.size} bytes, {progress.state.label}"
}

pub fn held(report: Report) -> Text { "{label(report)} is held for review" }

fn label(report: Report) -> Text { "{wire.id_of(report)} {report.name} from {report.origin}" }
