import ./recorder { Recorder }
import ./traces { Trace }

fn record(passes: List<List<Page>>) -> List<Pass> {
  var recorder = Recorder(100, 2)
  Trace { page_count: 100, passes }.tell(edit recorder)
  recorder.finish().passes
}

test "the timed call harvests the pass, and leaves a clean tracker" {
  var stations = Stations(100, 2)
  ticket = stations.prepare(each(Kind.all), record([[9, 3, 9]])[0])
  expect stations.harvest(ticket) == 2
  expect stations.all[0].pages == [3, 9]
  expect stations.harvest(ticket) == 0
}

test "the passes of a batch are kept apart, and the next batch uses the same stations" {
  passes = record([[9, 3, 9], [50]])
  var stations = Stations(100, 2)
  for kind in Kind.all {
    for batch in [passes, passes.reversed()] {
      for ticket in batch.map(pass => stations.prepare(kind, pass)) { _ = stations.harvest(ticket) }
      expect stations.all.map(station => station.pages.size) == batch.map(pass => pass.dirty_count)
    }
  }
}
