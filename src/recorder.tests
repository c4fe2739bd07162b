import sim
import ./helpers { record, record_plain }
import ./model

fn expect_same(restored: Tracker, marked: Tracker) {
  if (restored, marked) is (:ring(a), :ring(b)) {
    // Two rings may hold the same entries from different slots on.
    var ring = copy a, expected = copy b
    expect ring.has_overflowed == expected.has_overflowed
    expect ring.take_contents() == expected.take_contents()
  } else {
    expect restored == marked
  }
}

test "a recorded pass leaves each tracker as its writes would" (
  kind: Kind,
  numbers: List<List<u8>>,
) {
  passes = numbers.map(writes => writes.map(write => Page(write) * 33))
  recording = record_plain(passes, 9000, 4)
  expect recording.passes.size == passes.size
  for index, pass in recording.passes {
    var restored = Tracker(kind, 9000, 4), marked = Tracker(kind, 9000, 4)
    pass.mark(edit restored)
    marked.mark_all(passes[index])
    expect pass.dirty_count == Set.of(passes[index]).size
    expect_same(restored, marked)
  }
}

test "a recorded pass with leftovers leaves each tracker as its whole trace so far would" (
  kind: Kind,
) {
  steps = model.some_steps(9000)
  ring_slots = sim.one_of([1, 4, 50])
  var restored = Tracker(kind, 9000, ring_slots), marked = Tracker(kind, 9000, ring_slots)
  var pages = List<Page>(), place: Page = 0
  for index, pass in record(steps, 9000, ring_slots).passes {
    if not pass.continues { restored = Tracker(kind, 9000, ring_slots) }
    pass.mark(edit restored)
    marked.mark_all(steps[index].writes)
    expect_same(restored, marked)

    var emptied = copy marked
    emptied.harvest_all(edit pages)
    expect pass.dirty_count == pages.size
    expect pass.taken_count == model.harvests(steps)[index].size
    expect pass.request == steps[index].request and pass.place == place
    if pass.request is some(request) {
      var restored_place = pass.place
      restored.harvest(request, edit restored_place, edit pages)
      marked.harvest(request, edit place, edit pages)
    } else {
      expect not pass.continues
      marked = emptied
    }
  }
}
