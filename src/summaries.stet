// A receipt summary says which bytes of which reports a handset confirms that it has.
import cursor
import leb128
import ./envelopes { Malformed }
import ./spans { Coverage, Span, covers }
import ./wire { ReportId }

pub data Summary { receipts: Map<ReportId, Coverage> = Map() }

pub spec fn Summary.confirms(self, id: ReportId, at: Int) -> Bool {
  @receipts.get(id) is some(coverage) and covers(coverage.spans, at)
}

// Returns the parts of a report's span that aren't confirmed, in order.
pub fn Summary.unconfirmed(self, id: ReportId, whole: Span) -> List<Span> {
  claim every gap in result { whole.start <= gap.start and gap.end <= whole.end }
  claim every at in whole.start..whole.end { covers(result, at) == not @confirms(id, at) }

  coverage = @receipts.get(id) else return [whole]
  coverage.gaps(whole)
}

// As in wire.stet, the writers and readers each claim to follow these layouts.
pub spec fn summary_layout(summary: Summary) -> List<u8> {
  envelopes.envelope(:summary, receipts_layout(summary.receipts.entry_list()))
}

spec fn receipts_layout(receipts: [MapEntry<ReportId, Coverage>]) -> List<u8> {
  receipts.flat_map(receipt => receipt_layout(receipt.key, receipt.value))
}

spec fn receipt_layout(id: ReportId, coverage: Coverage) -> List<u8> {
  opaque

  claim result.size > 0

  big_endian_bytes(Int(id.hash), 8) + coverage_layout(coverage)
}

spec fn coverage_layout(coverage: Coverage) -> List<u8> {
  leb128.encoding(coverage.spans.size) + coverage.spans.flat_map(span_layout)
}

spec fn span_layout(span: Span) -> List<u8> {
  leb128.encoding(span.start) + leb128.encoding(span.end)
}

pub fn encode(summary: Summary) -> List<u8> {
  claim result == summary_layout(summary)

  var body = List<u8>()
  for id, coverage in summary.receipts { put_receipt(edit body, id, coverage) }
  envelopes.seal(:summary, body)
}

fn put_receipt(edit out: List<u8>, id: ReportId, coverage: Coverage) {
  claim out == old out + receipt_layout(id, coverage)

  out.put_be64(id.hash)
  leb128.put(edit out, u64(coverage.spans.size))
  spec before = out
  for i, span in coverage.spans {
    invariant out == before + coverage.spans[..i].flat_map(span_layout)

    leb128.put(edit out, u64(span.start))
    leb128.put(edit out, u64(span.end))
  }
}

// A damaged summary is refused whole, since using part of it would repeat confirmed bytes.
pub fn decode(sealed: [u8]) -> Summary {
  claim every sent: Summary {
    if sealed == summary_layout(sent) { succeeds and result == sent }
  }

  var input = cursor.new(envelopes.open(:summary, sealed)), summary = Summary {}
  while not input.is_at_end() {
    invariant every sent: Summary {
      if sealed == summary_layout(sent) {
        receipts = sent.receipts.entry_list()
        summary.receipts.entry_list().is_prefix_of(receipts)
          and input.rest == receipts_layout(receipts[summary.receipts.size..])
      }
    }

    prove every sent: Summary {
      if sealed == summary_layout(sent) {
        left = sent.receipts.entry_list()[summary.receipts.size..]
        left.size > 0
          and input.rest == receipt_layout(left[0].key, left[0].value) + receipts_layout(left[1..])
          and input.rest.starts_with(receipt_layout(left[0].key, left[0].value))
          and not summary.receipts.has(left[0].key)
      }
    }

    (id, coverage) = read_receipt(edit input) catch _ { fail Malformed {} }
    if summary.receipts.has(id) { fail Malformed {} }
    summary.receipts[id] = coverage
  }

  summary
}

fn read_receipt(edit input: cursor.Cursor) -> (ReportId, Coverage) {
  claim every id: ReportId, sent: Coverage {
    if (old input.rest).starts_with(receipt_layout(id, sent)) {
      succeeds and result == (id, sent) and old input.rest == receipt_layout(id, sent) + input.rest
    }
  }

  (ReportId { hash: input.be64() }, read_coverage(edit input))
}

fn read_coverage(edit input: cursor.Cursor) -> Coverage {
  claim every sent: Coverage {
    if (old input.rest).starts_with(coverage_layout(sent)) {
      succeeds and result == sent and old input.rest == coverage_layout(sent) + input.rest
    }
  }

  count = input.varint_size()
  var coverage = Coverage()
  for i in 0..count {
    invariant every sent: Coverage {
      if (old input.rest).starts_with(coverage_layout(sent)) {
        count == sent.spans.size
          and coverage.spans == sent.spans[..i]
          and old input.rest
            == leb128.encoding(count) + sent.spans[..i].flat_map(span_layout) + input.rest
      }
    }

    span = read_span(edit input)
    if span.start < coverage.end() { fail Malformed {} }
    coverage.push(span)
  }

  coverage
}

fn read_span(edit input: cursor.Cursor) -> Span {
  claim every sent: Span {
    if (old input.rest).starts_with(span_layout(sent)) {
      succeeds and result == sent and old input.rest == span_layout(sent) + input.rest
    }
  }

  start = input.varint_size()
  end = input.varint_size()
  if end <= start { fail Malformed {} }
  Span { start, end }
}
