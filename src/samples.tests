// Values that the tests of several modules share.
import ./fragments { Fragment, Item, Name, Piece, Report, UnixTime }
import ./handsets { Handset }
import ./spans { Span }

pub const sighting = "Tigress T-17 with two cubs at the east waterhole, 06:40."

// Two texts with the same checksum, which a search found.
pub const twins = ("19fed8407f7f22b3", "ef39978e4f8d925e")

pub fn report_of(contents: [u8], name: Name = "log", expiry: UnixTime = 4_000_000_000) -> Report {
  checksum = fragments.checksum(contents)
  Report { origin: "camp", name, size: contents.size, expiry, checksum }
}

// Returns the report of `sighting`, addressed to a handset.
pub fn report_to(addressee: Name, name: Name = "log", expiry: UnixTime = 4_000_000_000) -> Report {
  Report { ..report_of(sighting, name, expiry), addressee }
}

pub fn piece(offset: Size, bytes: [u8], carriers: [Name] = []) -> Piece {
  Piece { offset, bytes, carriers }
}

pub fn whole(report: Report) -> Fragment { Fragment { report, piece: piece(0, sighting) } }

// Returns a fragment of `sighting`.
pub fn fragment(start: Size, end: Size, carriers: [Name] = []) -> Fragment {
  uncut = piece(0, sighting, carriers)
  Fragment { report: report_of(sighting), piece: uncut.cut(Span { start, end }) }
}

pub fn items(sent: [Fragment]) -> List<Item> { sent.map(fragment => Item.fragment(fragment)) }

pub fn fragments_in(sent: [Item]) -> List<Fragment> {
  sent.filter_map(item => if item is :fragment(fragment) { some(fragment) } else { none })
}

// Has a handset receive these fragments as 1970 begins, and expects that none has expired.
pub fn receive_live(edit handset: Handset, sent: [Fragment]) {
  expect handset.receive_all(items(sent), Moment.epoch()).expired == 0
}
