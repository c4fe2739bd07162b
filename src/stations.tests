import ./helpers { record_plain }

fn Station.kind(self) -> Kind {
  match @tracker {
    :flat(_) => :flat
    :summary(_) => :summary
    :ring(_) => :ring
  }
}

test "the trackers can take a station over in any order, whether or not the ring overflowed" (
  turns: List<(Kind, Bool)>,
) {
  recorded = record_plain([[70], [8999, 3, 4096, 3]], 9000, 2)
  harvests: List<List<Page>> = [[70], [3, 4096, 8999]]
  var station = Station(recorded)
  for (kind, overflows) in turns {
    station.switch_to(kind)
    station.prepare(recorded.passes[Int(overflows)])
    station.harvest(recorded.passes[Int(overflows)])
    expect station.kind() == kind
    expect station.pages == harvests[Int(overflows)]
  }
}
