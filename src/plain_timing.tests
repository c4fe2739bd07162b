import ./bitmap { Page }
import ./clocks
import ./helpers { record_plain }

test "the timed call harvests the pass, and leaves a clean tracker" {
  recorded = record_plain([[9, 3, 9], []])
  var stations = [Station(recorded)]
  stations[0].switch_to(each(Kind.all))
  _ = time_batch(recorded, [0], edit stations)
  expect stations[0].pages == [3, 9]
  _ = time_batch(recorded, [1], edit stations)
  expect stations[0].pages == []
}

test "the passes of a batch are kept apart, and the next batch uses the same stations" {
  recorded = record_plain([[9, 3, 9], [50]])
  kind = each(Kind.all)
  var stations = List.filled_by(2, _ => Station(recorded))
  for edit station in stations { station.switch_to(kind) }
  _ = time_batch(recorded, [0, 1], edit stations)
  expect stations.map(station => copy station.pages) == [[3, 9], [50]]
  _ = time_batch(recorded, [1, 0], edit stations)
  expect stations.map(station => copy station.pages) == [[50], [3, 9]]
}

test "a batch is smaller with more dirty pages, a larger memory or a fuller ring" {
  (page_count, dirty_count, write_count, size) = each(
    (4096, 0, 0, 64),
    (4096, 240, 240, 4),
    (4096, 2000, 2000, 1),
    (1 << 20, 4, 4, 7),
    (1 << 23, 4, 4, 1),
    (4096, 1, 100_000, 2),
  )
  writes = List.filled_by(write_count, at => Page(at % dirty_count))
  expect batch_size(record_plain([writes], page_count, 1 << 20), [0]) == size
}

test "a case has the mean time of one harvest, and its share of the clock's overhead"
    with FineClock = clocks.Ticking {} {
  (pass_count, harvests_per_batch) = each((1, 64.0), (20, 60.0), (100, 50.0))
  recorded = record_plain(List.filled(pass_count, []))
  band = List.filled_by(pass_count, pass => Size(pass))
  for case in time_plain_band(recorded, band, timing.Options { time_per_case: 200us, rounds: 20 }) {
    expect case.samples_ns == List.filled(20, 1000.0 / harvests_per_batch)
    expect (case.overhead_ns - 1000.0 / harvests_per_batch).abs() < 1e-9
  }
}
