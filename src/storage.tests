import codec
import ./fragments { Fragment, Report }
import ./samples { piece, receive_live, report_of }

type Offset = Int where 0 <= it <= 6
data Arrival { is_log: Bool, offset: Offset, is_direct: Bool, is_wrong: Bool }

test "a store reads back with its routes, its conflicts and its order" (arrivals: List<Arrival>) {
  var handset = Handset("base")
  for arrival in arrivals {
    report = report_of("pugmarks", if arrival.is_log { "log" } else { "copy" })
    sent = if arrival.is_wrong { "??" } else { "pugmarks"[arrival.offset..arrival.offset + 2] }
    carriers: List<Name> = if arrival.is_direct { [] } else { ["asha"] }
    fragment = Fragment { report, piece: piece(arrival.offset, sent, carriers) }
    receive_live(edit handset, [fragment])
  }

  loaded = decode(encode(handset))
  expect loaded == handset and loaded.assemblies.keys() == handset.assemblies.keys()
}

test "a store with a piece past its report's end is refused, even under a good CRC" {
  report = report_of("pugmarks")
  var handset = Handset("base")
  for sent in ["XX", "YY"] {
    receive_live(edit handset, [Fragment { report, piece: piece(6, sent) }])
  }

  // A piece's offset comes just after its bytes.
  var body = bytes.encode(handset)
  at = body.find_bytes(each("XX", "YY")) else panic("both pieces are stored")
  expect body[at + 2] == 6
  body[at + 2] = 5
  expect decode(envelopes.seal(:store, body)) != handset
  body[at + 2] = 7
  expect decode(envelopes.seal(:store, body)) fails error.Error { .. }
}

test "a store from before reports had addressees still opens" {
  saved = codec.from_hex(
    "48810182df3089f144626173656285df30304387ab7bf1fcfa436c6f674463616d701f0ebba486edd8f12a1b"
      + "00286bee0883502d49a32ef185df30304387ab7bf1fcfa436c6f674463616d701f0ebba486edd8f12a1b0028"
      + "6bee08a103b5b502c714d2487075676d61726b7300614462617365a103b5b502c714d2416203614462617365"
      + "4deb05a0"
  ) else panic("that's hex")

  var handset = Handset("base")
  for sent in [piece(0, "pugmarks"), piece(3, "b")] {
    receive_live(edit handset, [Fragment { report: report_of("pugmarks"), piece: sent }])
  }

  expect decode(saved) == handset
}

test "in a store from before deliveries were recorded, a report starts as undelivered" {
  saved = codec.from_hex(
    "48b50182df3089f144626173656286df30304387abbec87bf1fcfa436c6f674463616d701f49fdae8c2f7be3"
      + "7b44626173651b00286bee183884502d49a3aae72ef186df30304387abbec87bf1fcfa436c6f674463616d70"
      + "1f49fdae8c2f7be37b44626173651b00286bee1838a103b5b502c714d258385469677265737320542d313720"
      + "776974682074776f2063756273206174207468652065617374207761746572686f6c652c2030363a34302e00"
      + "6144626173650160c95e3d0b"
  ) else panic("that's hex")

  var handset = decode(saved)
  report = samples.report_to("base")
  expect handset.prune(Moment.from_seconds(report.expiry)).undelivered == 1
  expect handset.assemblies[report].contents() == samples.sighting.bytes
}
