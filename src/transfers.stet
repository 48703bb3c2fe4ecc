// Chooses what to send in one contact.
import ./assemblies { Assembly }
import ./fragments { AddressedReport, Fragment, Item, Name, Report, has_acknowledgment_of }
import ./handsets { Handset }
import ./spans { Span }
import ./summaries { Summary }
import ./wire

// `unsent` counts the bytes that the peer lacks and could have been sent, but that didn't fit.
pub type Transfer {
  pub readonly items: List<Item> = [],
  pub readonly bytes: List<u8> = [],
  pub readonly unsent: Int = 0,
}
  claim @bytes == wire.transfer_layout(@items)

// The most bytes of a report that one fragment may carry, not counting its header or envelope.
pub type FragmentSize = Int where it >= 1

// The report has expired by neither the sender's clock nor the summary's time.
spec fn is_live(report: Report, peer: Summary, now: Moment) -> Bool {
  now < Moment.from_seconds(report.expiry)
    and not (peer.time is some(time) and time >= report.expiry)
}

// The peer should be sent whatever it lacks of this report.
spec fn is_on_offer(assembly: Assembly, peer: Summary, now: Moment) -> Bool {
  if not is_live(assembly.report, peer, now) or assembly.needs_review() { return false }
  addressee = assembly.report.addressee else return true
  writer = peer.writer else return false
  addressee == writer.name
    or not (assembly.is_acknowledged or writer.acknowledged.has(wire.id_of(assembly.report)))
}

// The peer should be told that this report is acknowledged.
spec fn is_news(assembly: Assembly, peer: Summary, now: Moment) -> Bool {
  writer = peer.writer else return false
  assembly.is_acknowledged
    and is_live(assembly.report, peer, now)
    and assembly.report.addressee != writer.name
    and not writer.acknowledged.has(wire.id_of(assembly.report))
}

// A fragment repeats no confirmed byte, and is cut from a report that's on offer. An acknowledgment
// is one that the sender has, and is news to the peer.
pub spec fn is_sendable(item: Item, handset: Handset, peer: Summary, now: Moment) -> Bool {
  assembly = handset.assemblies.get(item.report()) else return false
  :fragment(fragment) = item else return is_news(assembly, peer, now)
  is_cut_from(fragment, assembly)
    and is_on_offer(assembly, peer, now)
    and every at in fragment.piece.offset..fragment.piece.end() {
      not peer.confirms(wire.id_of(fragment.report), at)
    }
}

// The item carries no more bytes of its report than the fragment size, if there is one.
spec fn is_within(item: Item, fragment_size: FragmentSize?) -> Bool {
  size = fragment_size else return true
  item.payload_size() <= size
}

pub spec fn are_within(items: [Item], fragment_size: FragmentSize?) -> Bool {
  every item in items { is_within(item, fragment_size) }
}

// Fills the allowance with what the peer lacks: acknowledgments, then the reports that are
// addressed to it, and then the others. Each group starts with the reports that expire first.
pub fn plan(
  handset: Handset,
  peer: Summary,
  allowance: Size,
  now: Moment,
  fragment_size: FragmentSize? = none,
) -> Transfer {
  claim result.bytes.size <= allowance
  claim are_within(result.items, fragment_size)
  claim every item in result.items { is_sendable(item, handset, peer, now) }
  claim every report, assembly in handset.assemblies {
    if is_news(assembly, peer, now) { result.acknowledges_or_cannot_fit(report, allowance) }
  }

  claim every _, assembly in handset.assemblies {
    if is_on_offer(assembly, peer, now) { result.serves(assembly, peer, allowance) }
  }

  var transfer = Transfer {}
  transfer.add_acknowledgments(handset, peer, allowance, now)
  transfer.add_reports(handset, peer, allowance, now, fragment_size)
  transfer
}

// Adds the acknowledgments that are news to the peer.
fn Transfer.add_acknowledgments(
  edit self,
  handset: Handset,
  peer: Summary,
  allowance: Size,
  now: Moment,
) {
  require @bytes.size <= allowance
  claim @bytes.size <= allowance
  claim every item in @items {
    (old @items).has(item) or (item is :acknowledgment(_) and is_sendable(item, handset, peer, now))
  }

  claim every report, assembly in handset.assemblies {
    if is_news(assembly, peer, now) { @acknowledges_or_cannot_fit(report, allowance) }
  }

  reports = handset.assemblies.keys().sorted_by(report => report.expiry)
  for i, report in reports {
    invariant every done in reports[..i] {
      not is_news(handset.assemblies[done], peer, now)
        or @acknowledges_or_cannot_fit(done, allowance)
    }

    if may_pass_on_acknowledgment(handset.assemblies[report], peer, now) {
      @add_acknowledgment(report, allowance)
    }
  }
}

// Adds what the peer lacks of the reports that are on offer to it.
fn Transfer.add_reports(
  edit self,
  handset: Handset,
  peer: Summary,
  allowance: Size,
  now: Moment,
  fragment_size: FragmentSize?,
) {
  require @bytes.size <= allowance
  claim @bytes.size <= allowance
  claim every item in @items {
    (old @items).has(item)
      or (is_sendable(item, handset, peer, now) and is_within(item, fragment_size))
  }

  claim @extends(old self)
  claim every _, assembly in handset.assemblies {
    if is_on_offer(assembly, peer, now) { @serves(assembly, peer, allowance) }
  }

  reports = handset.assemblies.keys()
    .sorted_by(report => (not peer.is_from_addressee_of(report), report.expiry))
  for i, report in reports {
    invariant every done in reports[..i] {
      not is_on_offer(handset.assemblies[done], peer, now)
        or @serves(handset.assemblies[done], peer, allowance)
    }

    assembly = handset.assemblies[report]
    if not may_send(assembly, peer, now) { continue }
    spec before = self
    wanted = unconfirmed_fragments(assembly, peer)
    for j, fragment in wanted {
      invariant @extends(before)
      invariant every done in wanted[..j] {
        every at in done.piece.offset..done.piece.end() {
          @has_or_cannot_fit(report, at, done.piece.carriers, allowance)
        }
      }

      @add_fragment(fragment, fragment_size, allowance)
    }
  }
}

// However the clocks differ, nothing is sent that the peer would already ignore as it wrote its
// summary.
pub proof fn peer_ignores_nothing(
  sender: Handset,
  now: Moment,
  peer: Handset,
  peer_now: Moment,
  allowance: Size,
  fragment_size: FragmentSize?,
) {
  claim every item in plan(sender, peer.summary(peer_now), allowance, now, fragment_size).items {
    not item.report().is_expired(peer_now)
  }
}

// No airtime goes on an acknowledgment that the peer already has, or would ignore as its own.
pub proof fn no_acknowledgment_is_wasted(
  sender: Handset,
  now: Moment,
  peer: Handset,
  peer_now: Moment,
  allowance: Size,
  fragment_size: FragmentSize?,
) {
  claim every item in plan(sender, peer.summary(peer_now), allowance, now, fragment_size).items {
    if item is :acknowledgment(report) {
      not peer.knows_acknowledged(report) and report.addressee != peer.name
    }
  }
}

// Whatever either handset knows of acknowledgments, an addressee that has lost a report is sent
// each byte of it that there's room for.
pub proof fn addressee_is_never_starved(
  sender: Handset,
  now: Moment,
  peer: Handset,
  peer_now: Moment,
  allowance: Size,
  fragment_size: FragmentSize?,
  report: Report,
) {
  require report.addressee == peer.name and report.expiry > 0
  require not report.is_expired(now) and not report.is_expired(peer_now)
  require sender.assemblies.get(report) is some(assembly) and not assembly.needs_review()
  require every other, _ in peer.assemblies { wire.id_of(other) != wire.id_of(report) }
  claim if plan(sender, peer.summary(peer_now), allowance, now, fragment_size) returns transfer {
    every stored in sender.merged(report) {
      every at in stored.offset..stored.end() {
        transfer.has_or_cannot_fit(report, at, stored.carriers, allowance)
      }
    }
  }
}

// Wherever a transfer breaks off, only the last item that had begun to arrive can be lost, and it
// carries no more than the fragment size.
pub proof fn break_loses_at_most_the_size(
  sender: Handset,
  peer: Summary,
  allowance: Size,
  now: Moment,
  size: FragmentSize,
  arrived: [u8],
) {
  claim if plan(sender, peer, allowance, now, size) returns transfer {
    every i, item in transfer.items {
      earlier = transfer.items[..i]
      if transfer.bytes.starts_with(arrived)
          and wire.transfer_layout(earlier).size <= arrived.size {
        earlier.is_prefix_of(wire.decode_transfer(arrived).items) and item.payload_size() <= size
      }
    }
  }
}

// Each of the report's bytes that the peer lacks is in the transfer, or wouldn't fit in what's
// left.
spec fn Transfer.serves(self, assembly: Assembly, peer: Summary, allowance: Size) -> Bool {
  every stored in assembly.merged.pieces {
    every at in stored.offset..stored.end() {
      peer.confirms(wire.id_of(assembly.report), at)
        or @has_or_cannot_fit(assembly.report, at, stored.carriers, allowance)
    }
  }
}

spec fn Transfer.has_or_cannot_fit(
  self,
  report: Report,
  at: Size,
  carriers: [Name],
  allowance: Size,
) -> Bool {
  any item in @items {
    item is :fragment(sent) and sent.report == report and sent.piece.has(at)
  } or @cannot_fit(report, at, carriers, allowance)
}

spec fn Transfer.cannot_fit(
  self,
  report: Report,
  at: Size,
  carriers: [Name],
  allowance: Size,
) -> Bool {
  @bytes.size + wire.least_size(report, at, carriers) > allowance
}

spec fn Transfer.acknowledges_or_cannot_fit(self, report: Report, allowance: Size) -> Bool {
  has_acknowledgment_of(@items, report)
    or @bytes.size + wire.acknowledgment_layout(report).size > allowance
}

spec fn Transfer.extends(self, earlier: Transfer) -> Bool {
  @bytes.size >= earlier.bytes.size and every sent in earlier.items { @items.has(sent) }
}

fn may_pass_on_acknowledgment(assembly: Assembly, peer: Summary, now: Moment) -> Bool {
  claim result == is_news(assembly, peer, now)

  report = assembly.report
  assembly.is_acknowledged
    and not is_expired_by_either_clock(report, peer, now)
    and peer.can_read(report)
    and not peer.is_from_addressee_of(report)
    and not peer.lists_acknowledged(wire.id_of(report))
}

fn may_send(assembly: Assembly, peer: Summary, now: Moment) -> Bool {
  claim result == is_on_offer(assembly, peer, now)

  not is_expired_by_either_clock(assembly.report, peer, now)
    and has_use_for(peer, assembly)
    and not assembly.state().is_held
}

fn is_expired_by_either_clock(report: Report, peer: Summary, now: Moment) -> Bool {
  report.is_expired(now) or peer.has_outlived(report)
}

fn has_use_for(peer: Summary, assembly: Assembly) -> Bool {
  report = assembly.report
  if report.addressee is none or peer.is_from_addressee_of(report) { return true }
  peer.can_read(report)
    and not assembly.is_acknowledged
    and not peer.lists_acknowledged(wire.id_of(report))
}

// Counts the stored reports that have expired by the summary's time, but not by the sender's clock.
pub fn expired_only_for_peer(handset: Handset, peer: Summary, now: Moment) -> Int {
  handset.assemblies.count((report, _) => peer.has_outlived(report) and not report.is_expired(now))
}

spec fn is_cut_from(fragment: Fragment, assembly: Assembly) -> Bool {
  fragment.report == assembly.report
    and any stored in assembly.merged.pieces { fragment.piece.is_part_of(stored) }
}

spec fn is_part_of(item: Item, whole: Fragment) -> Bool {
  item is :fragment(part) and part.report == whole.report and part.piece.is_part_of(whole.piece)
}

fn unconfirmed_fragments(assembly: Assembly, peer: Summary) -> List<Fragment> {
  claim every fragment in result { is_cut_from(fragment, assembly) }
  claim every fragment in result {
    every at in fragment.piece.offset..fragment.piece.end() {
      not peer.confirms(wire.id_of(assembly.report), at)
    }
  }

  claim every stored in assembly.merged.pieces {
    every at in stored.offset..stored.end() {
      peer.confirms(wire.id_of(assembly.report), at) or any fragment in result {
        fragment.piece.has(at) and fragment.piece.carriers == stored.carriers
      }
    }
  }

  id = wire.id_of(assembly.report)
  var wanted = List<Fragment>()
  for stored in assembly.merged.pieces {
    for gap in peer.unconfirmed(id, stored.span()) {
      wanted.push(Fragment { report: assembly.report, piece: stored.cut(gap) })
    }
  }

  wanted
}

// Adds the acknowledgment, unless the allowance has no room for all of it.
fn Transfer.add_acknowledgment(edit self, report: AddressedReport, allowance: Size) {
  require @bytes.size <= allowance
  claim @bytes.size <= allowance
  claim every item in @items { (old @items).has(item) or item == :acknowledgment(report) }
  claim @extends(old self)
  claim @acknowledges_or_cannot_fit(report, allowance)

  sealed = wire.encode_acknowledgment(report)
  if sealed.size > allowance - @bytes.size { return }
  @bytes += sealed
  @items.push(:acknowledgment(report))
}

// Adds the fragment as consecutive parts of `size` bytes, or as one part if there's no size, for as
// long as the allowance has room.
fn Transfer.add_fragment(edit self, fragment: Fragment, size: FragmentSize?, allowance: Size) {
  require @bytes.size <= allowance
  claim @bytes.size <= allowance
  claim every item in @items {
    (old @items).has(item) or (is_part_of(item, fragment) and is_within(item, size))
  }

  claim @extends(old self)
  claim every at in fragment.piece.offset..fragment.piece.end() {
    @has_or_cannot_fit(fragment.report, at, fragment.piece.carriers, allowance)
  }

  piece = fragment.piece
  var start = piece.offset
  while start < piece.end() {
    // No byte before `start` was left out while there was room for it.
    invariant every at in piece.offset..start {
      @has_or_cannot_fit(fragment.report, at, piece.carriers, allowance)
    }

    end = start + min(size else piece.bytes.size, piece.end() - start)
    if not @add_part(fragment, Span { start, end }, allowance) {
      // No later part would fit either, since a higher offset never has a shorter preamble.
      prove every at in end..piece.end() {
        @cannot_fit(fragment.report, at, piece.carriers, allowance)
      } by {
        wire.least_size_grows(fragment.report, end - 1, at, piece.carriers)
      }

      @unsent += piece.end() - end
      return
    }

    start = end
  }
}

// Adds as much of a span of the fragment as the allowance has room for, and returns true if that's
// all of the span.
fn Transfer.add_part(edit self, fragment: Fragment, span: Span, allowance: Size) -> Bool {
  require fragment.piece.offset <= span.start and span.end <= fragment.piece.end()
  require @bytes.size <= allowance
  claim @bytes.size <= allowance
  claim every item in @items {
    (old @items).has(item)
      or (is_part_of(item, fragment) and item.payload_size() <= span.end - span.start)
  }

  claim @extends(old self)
  claim every at in span.start..span.end {
    @has_or_cannot_fit(fragment.report, at, fragment.piece.carriers, allowance)
  }

  claim result or @cannot_fit(fragment.report, span.end - 1, fragment.piece.carriers, allowance)

  @unsent += span.end - span.start
  part = wire.fit(fragment, span, allowance - @bytes.size) else return false
  @unsent -= part.piece.bytes.size
  @bytes += wire.encode_fragment(part)
  @items.push(:fragment(part))
  part.piece.end() == span.end
}
