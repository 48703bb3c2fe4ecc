// Text for the person who holds the handset.
import codec
import io
import time
import unicode
import ./assemblies { Assembly, Progress, SettleError }
import ./fragments { Piece, Report }
import ./handsets { Handset, Pruning }
import ./transfers { Transfer }
import ./wire

pub fn status(handset: Handset, now: Moment) -> Text {
  title = "{handset.name} has {handset.assemblies.size.with_noun("report", "reports")}\n"
  if handset.assemblies.is_empty() { return title }

  var rows: List<List<Text>> = [["ID", "FROM", "TO", "NAME", "BYTES", "EXPIRES", "STATE"]]
  for report, assembly in handset.assemblies {
    expiry = time.format(Moment.from_seconds(report.expiry)).replace(".000Z", "Z")
    progress = assembly.progress()
    rows.push([
      "{wire.id_of(report)}",
      report.origin,
      report.addressee else "-",
      report.name,
      "{progress.received}/{report.size}",
      if report.is_expired(now) { "expired" } else { expiry },
      state_label(progress),
    ])
  }

  title + unicode.format_table(rows, [])
}

pub fn sent(transfer: Transfer, allowance: Size) -> Text {
  count = transfer.items.count(item => item is :fragment(_)).with_noun("fragment", "fragments")
  "{count} in {transfer.bytes.size} of {allowance} bytes, with {transfer.unsent} left to send"
}

pub fn expired_for_peer(count: Int) -> Text {
  "{count.with_noun("report has", "reports have")} expired by the peer's clock"
}

pub fn cut_short(failure: io.Error) -> Text { "the contact was cut short: {failure}" }

pub fn damaged(position: Size) -> Text {
  "the transfer is damaged or cut short, so only its first {position} bytes were used"
}

pub fn ignored(expired: Int) -> Text {
  "ignored {expired.with_noun("expired fragment", "expired fragments")}"
}

pub fn arrival(progress: Progress) -> Text {
  "{label(progress.report)}: {progress.received}/{progress.report.size} bytes, {state_label(progress)}"
}

fn state_label(progress: Progress) -> Text {
  state = progress.state
  if not progress.is_acknowledged { return state.label }
  if state.is_held { "{state.label}, acknowledged" } else { "acknowledged" }
}

pub fn held(report: Report) -> Text { "{label(report)} is held for review" }

pub fn pruned(pruning: Pruning) -> Text {
  removed = "removed {pruning.removed.with_noun("expired report", "expired reports")}"
  if pruning.undelivered == 0 { return removed }
  "{removed}\nkept {pruning.undelivered.with_noun("undelivered report", "undelivered reports")}"
}

// Says why the conflict with this number can't be settled as the reviewer asked.
pub fn refusal(reason: SettleError, conflict: Size) -> LogLine {
  match reason {
    :no_such_conflict => "the report has no conflict {conflict}"
    :other_side_is_right => "that fails the report's checksum, so keep the other side or discard it"
    :fails_checksum =>
      "the report would fail its checksum, though its wrong bytes may be outside this conflict"
  }
}

// Lists a report's pieces with their routes, and both sides of each conflict.
pub fn review(assembly: Assembly) -> Text {
  report = assembly.report
  var text = "{arrival(assembly.progress())}\n"
  for piece in assembly.merged.pieces { text.add("  {span_and_route(report, piece)}\n") }

  // Each call can hash the whole report, so one for each conflict could take minutes.
  is_vouched_for = assembly.checksum_vouches_for(:incoming, assembly.disputed)
  for index, incoming in assembly.disputed {
    text.add("conflict {index + 1}\n")
    for stored in assembly.merged.overlapping(incoming.span()) {
      text.add(differences(report, stored, incoming))
    }

    if is_vouched_for[index] {
      text.add("  the incoming bytes match the report's checksum\n")
    }
  }

  if assembly.matches_checksum() { text.add("the stored bytes match the report's checksum\n") }
  text
}

const excerpt_bytes = 24

// Two large pieces can differ throughout, and nobody could read all of that.
const max_excerpts = 10

// Shows where two pieces differ, and counts the differing bytes that aren't shown.
fn differences(report: Report, stored: Piece, incoming: Piece) -> Text {
  var text = "", excerpts = 0, shown_end = 0, unshown = 0
  for at in max(stored.offset, incoming.offset)..min(stored.end(), incoming.end()) {
    is_same = stored.bytes[at - stored.offset] == incoming.bytes[at - incoming.offset]
    if is_same or at < shown_end { continue }
    if excerpts == max_excerpts {
      unshown += 1
      continue
    }

    text.add("  from byte {at}:\n")
    text.add("    stored    {excerpt(stored, at)}  {span_and_route(report, stored)}\n")
    text.add("    incoming  {excerpt(incoming, at)}  {span_and_route(report, incoming)}\n")
    excerpts += 1
    shown_end = at + excerpt_bytes
  }

  if unshown > 0 {
    text.add("  and {unshown.with_noun("more byte differs", "more bytes differ")}\n")
  }

  text
}

fn span_and_route(report: Report, piece: Piece) -> Text {
  var text = "bytes {piece.offset}-{piece.end() - 1} by {report.origin}"
  for carrier in piece.carriers { text.add(" > {carrier}") }
  text
}

fn excerpt(piece: Piece, at: Size) -> Text {
  "\"{codec.escape_bytes(piece.bytes[at - piece.offset..].first_items(excerpt_bytes))}\""
}

fn label(report: Report) -> Text {
  text = "{wire.id_of(report)} {report.name} from {report.origin}"
  if report.addressee is some(addressee) { "{text} to {addressee}" } else { text }
}
