// A receipt summary says which bytes of which reports a handset confirms that it has.
import cursor
import leb128
import ./envelopes { Malformed }
import ./fragments { Name, Report }
import ./spans { Coverage, Span, covers }
import ./wire { ReportId }

// The handset that wrote a summary, and the live reports that it knows to be acknowledged.
pub data Writer { name: Name, acknowledged: Set<ReportId> = Set() }

// `time` is the writer's clock in seconds since 1970. Older handsets don't send `writer`, and the
// oldest don't send `time` either.
pub data Summary {
  time: u64? = none,
  writer: Writer? = none,
  receipts: Map<ReportId, Coverage> = Map(),
} where writer is none or time is not none

// Returns true if the report has expired by the summary's time.
pub fn Summary.has_outlived(self, report: Report) -> Bool {
  @time is some(time) and time >= u64(report.expiry)
}

// A handset that doesn't give its name can't read an addressed report's header.
pub fn Summary.can_read(self, report: Report) -> Bool {
  report.addressee is none or @writer is not none
}

pub fn Summary.is_from_addressee_of(self, report: Report) -> Bool {
  @writer is some(writer) and report.is_addressed_to(writer.name)
}

pub fn Summary.lists_acknowledged(self, id: ReportId) -> Bool {
  @writer is some(writer) and writer.acknowledged.has(id)
}

pub spec fn Summary.confirms(self, id: ReportId, at: Int) -> Bool {
  @receipts.get(id) is some(coverage) and covers(coverage.spans, at)
}

// Returns the parts of a report's span that aren't confirmed, in order.
pub fn Summary.unconfirmed(self, id: ReportId, whole: Span) -> List<Span> {
  claim every gap in result { whole.start <= gap.start and gap.end <= whole.end }
  claim every at in whole.start..whole.end { covers(result, at) == not @confirms(id, at) }

  coverage = @receipts.get(id) else return [whole]
  coverage.gaps(whole)
}

// As in wire.stet, the writers and readers each claim to follow these layouts.
pub spec fn summary_layout(summary: Summary) -> List<u8> {
  time_layout(summary.time)
    + writer_layout(summary.writer)
    + sealed_receipts_layout(summary.receipts)
}

spec fn time_layout(time: u64?) -> List<u8> {
  seconds = time else return []
  envelopes.envelope(:time, leb128.encoding(Int(seconds)))
}

spec fn writer_layout(writer: Writer?) -> List<u8> {
  known = writer else return []
  envelopes.envelope(:writer, wire.name_layout(known.name) + ids_layout(known.acknowledged.keys()))
}

spec fn ids_layout(ids: [ReportId]) -> List<u8> { ids.flat_map(id_layout) }

spec fn id_layout(id: ReportId) -> List<u8> { big_endian_bytes(Int(id.hash), 8) }

spec fn sealed_receipts_layout(receipts: Map<ReportId, Coverage>) -> List<u8> {
  envelopes.envelope(:summary, receipts_layout(receipts.entry_list()))
}

spec fn receipts_layout(receipts: [MapEntry<ReportId, Coverage>]) -> List<u8> {
  receipts.flat_map(receipt => receipt_layout(receipt.key, receipt.value))
}

spec fn receipt_layout(id: ReportId, coverage: Coverage) -> List<u8> {
  opaque

  claim result.size > 0

  id_layout(id) + coverage_layout(coverage)
}

spec fn coverage_layout(coverage: Coverage) -> List<u8> {
  leb128.encoding(coverage.spans.size) + coverage.spans.flat_map(span_layout)
}

spec fn span_layout(span: Span) -> List<u8> {
  leb128.encoding(span.start) + leb128.encoding(span.end)
}

pub fn encode(summary: Summary) -> List<u8> {
  claim result == summary_layout(summary)

  time_bytes(summary.time) + writer_bytes(summary.writer) + receipts_bytes(summary.receipts)
}

fn time_bytes(time: u64?) -> List<u8> {
  claim result == time_layout(time)

  seconds = time else return []
  var body = List<u8>()
  leb128.put(edit body, seconds)
  envelopes.seal(:time, body)
}

fn writer_bytes(writer: Writer?) -> List<u8> {
  claim result == writer_layout(writer)

  known = writer else return []
  var body = List<u8>()
  cursor.put_length_prefixed(edit body, known.name)
  ids = known.acknowledged.keys()
  for i, id in ids {
    invariant body == wire.name_layout(known.name) + ids_layout(ids[..i])

    body.put_be64(id.hash)
  }

  envelopes.seal(:writer, body)
}

fn receipts_bytes(receipts: Map<ReportId, Coverage>) -> List<u8> {
  claim result == sealed_receipts_layout(receipts)

  var body = List<u8>()
  for id, coverage in receipts { put_receipt(edit body, id, coverage) }
  envelopes.seal(:summary, body)
}

fn put_receipt(edit out: List<u8>, id: ReportId, coverage: Coverage) {
  claim out == old out + receipt_layout(id, coverage)

  out.put_be64(id.hash)
  leb128.put(edit out, u64(coverage.spans.size))
  spec before = out
  for i, span in coverage.spans {
    invariant out == before + coverage.spans[..i].flat_map(span_layout)

    leb128.put(edit out, u64(span.start))
    leb128.put(edit out, u64(span.end))
  }
}

// A damaged summary is refused whole, since using part of it would repeat confirmed bytes.
pub fn decode(sealed: [u8]) -> Summary {
  claim every sent: Summary {
    if sealed == summary_layout(sent) { succeeds and result == sent }
  }

  var input = cursor.new(sealed)
  if sealed.first() != envelopes.Kind.time.tag {
    return Summary { receipts: read_receipts(sealed) }
  }

  time = read_time(edit input)
  if input.rest.first() != envelopes.Kind.writer.tag {
    return Summary { time, receipts: read_receipts(input.rest) }
  }

  writer = read_writer(edit input)
  Summary { time, writer, receipts: read_receipts(input.rest) }
}

fn read_time(edit input: cursor.Cursor) -> u64 {
  claim every sent: u64 {
    if (old input.rest).starts_with(time_layout(sent)) {
      succeeds and result == sent and old input.rest == time_layout(sent) + input.rest
    }
  }

  var body = cursor.new(envelopes.open_next(:time, edit input))
  seconds = body.varint() catch _ { fail Malformed {} }
  if not body.is_at_end() { fail Malformed {} }
  seconds
}

fn read_writer(edit input: cursor.Cursor) -> Writer {
  claim every sent: Writer {
    if (old input.rest).starts_with(writer_layout(sent)) {
      succeeds and result == sent and old input.rest == writer_layout(sent) + input.rest
    }
  }

  var body = cursor.new(envelopes.open_next(:writer, edit input))
  name = wire.read_name(edit body) catch _ { fail Malformed {} }
  Writer { name, acknowledged: read_ids(body.rest) }
}

fn read_ids(listed: [u8]) -> Set<ReportId> {
  claim every sent: Set<ReportId> {
    if listed == ids_layout(sent.keys()) { succeeds and result == sent }
  }

  var input = cursor.new(listed), ids = Set<ReportId>()
  while not input.is_at_end() {
    invariant every sent: Set<ReportId> {
      if listed == ids_layout(sent.keys()) {
        ids.keys().is_prefix_of(sent.keys()) and input.rest == ids_layout(sent.keys()[ids.size..])
      }
    }

    prove every sent: Set<ReportId> {
      if listed == ids_layout(sent.keys()) {
        left = sent.keys()[ids.size..]
        left.size > 0
          and input.rest == id_layout(left[0]) + ids_layout(left[1..])
          and not ids.has(left[0])
      }
    }

    hash = input.be64() catch _ { fail Malformed {} }
    ids.add(ReportId { hash })
  }

  ids
}

fn read_receipts(sealed: [u8]) -> Map<ReportId, Coverage> {
  claim every sent: Map<ReportId, Coverage> {
    if sealed == sealed_receipts_layout(sent) { succeeds and result == sent }
  }

  var input = cursor.new(envelopes.open(:summary, sealed)), receipts = Map<ReportId, Coverage>()
  while not input.is_at_end() {
    invariant every sent: Map<ReportId, Coverage> {
      if sealed == sealed_receipts_layout(sent) {
        entries = sent.entry_list()
        receipts.entry_list().is_prefix_of(entries)
          and input.rest == receipts_layout(entries[receipts.size..])
      }
    }

    prove every sent: Map<ReportId, Coverage> {
      if sealed == sealed_receipts_layout(sent) {
        left = sent.entry_list()[receipts.size..]
        left.size > 0
          and input.rest == receipt_layout(left[0].key, left[0].value) + receipts_layout(left[1..])
          and input.rest.starts_with(receipt_layout(left[0].key, left[0].value))
          and not receipts.has(left[0].key)
      }
    }

    (id, coverage) = read_receipt(edit input) catch _ { fail Malformed {} }
    if receipts.has(id) { fail Malformed {} }
    receipts[id] = coverage
  }

  receipts
}

fn read_receipt(edit input: cursor.Cursor) -> (ReportId, Coverage) {
  claim every id: ReportId, sent: Coverage {
    if (old input.rest).starts_with(receipt_layout(id, sent)) {
      succeeds and result == (id, sent) and old input.rest == receipt_layout(id, sent) + input.rest
    }
  }

  (ReportId { hash: input.be64() }, read_coverage(edit input))
}

fn read_coverage(edit input: cursor.Cursor) -> Coverage {
  claim every sent: Coverage {
    if (old input.rest).starts_with(coverage_layout(sent)) {
      succeeds and result == sent and old input.rest == coverage_layout(sent) + input.rest
    }
  }

  count = input.varint_size()
  var coverage = Coverage()
  for i in 0..count {
    invariant every sent: Coverage {
      if (old input.rest).starts_with(coverage_layout(sent)) {
        count == sent.spans.size
          and coverage.spans == sent.spans[..i]
          and old input.rest
            == leb128.encoding(count) + sent.spans[..i].flat_map(span_layout) + input.rest
      }
    }

    span = read_span(edit input)
    if span.start < coverage.end() { fail Malformed {} }
    coverage.push(span)
  }

  coverage
}

fn read_span(edit input: cursor.Cursor) -> Span {
  claim every sent: Span {
    if (old input.rest).starts_with(span_layout(sent)) {
      succeeds and result == sent and old input.rest == span_layout(sent) + input.rest
    }
  }

  start = input.varint_size()
  end = input.varint_size()
  if end <= start { fail Malformed {} }
  Span { start, end }
}
