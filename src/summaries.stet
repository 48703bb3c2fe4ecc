// A receipt summary says which bytes of which reports a handset confirms that it has.
import cursor
import leb128
import ./envelopes { Malformed }
import ./spans { Coverage, Span, covers }
import ./wire { ReportId }

pub data Summary { receipts: Map<ReportId, Coverage> = Map() }

pub spec fn Summary.confirms(self, id: ReportId, at: Int) -> Bool {
  @receipts.get(id) is some(coverage) and covers(coverage.spans, at)
}

// Returns the parts of a report's span that aren't confirmed, in order.
pub fn Summary.unconfirmed(self, id: ReportId, whole: Span) -> List<Span> {
  claim every gap in result { whole.start <= gap.start and gap.end <= whole.end }
  claim every at in whole.start..whole.end { covers(result, at) == not @confirms(id, at) }

  coverage = @receipts.get(id) else return [whole]
  coverage.gaps(whole)
}

pub fn encode(summary: Summary) -> List<u8> {
  var body = List<u8>()
  for id, coverage in summary.receipts {
    body.put_be64(id.hash)
    leb128.put(edit body, u64(coverage.spans.size))
    for span in coverage.spans {
      leb128.put(edit body, u64(span.start))
      leb128.put(edit body, u64(span.end))
    }
  }

  envelopes.seal(:summary, body)
}

// A damaged summary is refused whole, since using part of it would repeat confirmed bytes.
pub fn decode(sealed: [u8]) -> Summary {
  var input = cursor.new(envelopes.open(:summary, sealed)), summary = Summary {}
  while not input.is_at_end() {
    (hash, coverage) = (input.be64(), read_coverage(edit input)) catch _ { fail Malformed {} }
    id = ReportId { hash }
    if summary.receipts.has(id) { fail Malformed {} }
    summary.receipts[id] = coverage
  }

  summary
}

fn read_coverage(edit input: cursor.Cursor) -> Coverage {
  var coverage = Coverage()
  for _ in 0..input.varint_size() {
    start = input.varint_size()
    end = input.varint_size()
    if not (coverage.end() <= start < end) { fail Malformed {} }
    coverage.push(Span { start, end })
  }

  coverage
}
