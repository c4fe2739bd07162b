import random
import sim
import ./model as plain

// The spec's words, with no bitmap.
fn model(writes: [Page]) -> List<Page> { Set.of(writes).keys().sorted() }

// Runs the passes through one tracker, and returns the harvest that follows each.
fn replay(
  kind: Kind,
  page_count: PageCount,
  ring_slots: SlotCount,
  passes: [List<Page>],
) -> List<List<Page>> {
  var tracker = Tracker(kind, page_count, ring_slots), pages = List<Page>()
  passes.map(writes => {
    tracker.mark_all(writes)
    tracker.harvest_all(edit pages)
    copy pages
  })
}

fn check_all_kinds(page_count: PageCount, ring_slots: SlotCount, passes: [List<Page>]) {
  expected = passes.map(writes => model(writes))
  for kind in Kind.all {
    expect replay(kind, page_count, ring_slots, passes) == expected
  }
}

type SmallRing = Int where 1 <= it <= 8

test "every tracker matches the model" (passes: List<List<u16>>, ring_slots: SmallRing) {
  check_all_kinds(9000, ring_slots, passes.map(writes => writes.map(write => Page(write % 9000))))
}

test "every tracker matches the model at each density, in memories of awkward sizes" {
  page_count = each(1, 63, 64, 65, 4095, 4096, 4097, 12_345)
  var rng = random.new(page_count)
  passes = [0, 1, 99, 100, 101, 2000, 30_000, 3].map(write_count => {
    List.filled_by(write_count, _ => Page(rng.below(page_count)))
  })

  check_all_kinds(page_count, 100, passes)
}

test "every tracker matches the model when all of memory is dirty, twice over" {
  writes = List.filled_by(8192, index => Page(8191 - index))
  check_all_kinds(8192, each(1, 8192), [writes, writes])
}

test "every tracker matches the model on any mix of harvests" (ring_slots: SmallRing) {
  page_count = sim.one_of([1, 65, 4096, 12_345])
  steps = plain.some_steps(page_count)
  for kind in Kind.all {
    var tracker = Tracker(kind, page_count, ring_slots * ring_slots), pages = List<Page>()
    var place: Page = 0
    harvests = steps.map(step => {
      tracker.mark_all(step.writes)
      tracker.harvest(step.request, edit place, edit pages)
      copy pages
    })

    expect harvests == plain.harvests(steps)
  }
}

test "`harvest next` matches the model from any place, listed or packed" (
  kind: Kind,
  ring_slots: SmallRing,
) {
  page_count = sim.one_of([1, 65, 4096, 12_345])
  writes = plain.some_steps(page_count).flat_map(step => step.writes)
  start = sim.one_of(writes + [0, Page(page_count - 1), Page(Sim.below(page_count))])
  circuit = Circuit { page_count, limit: sim.one_of([1, 2, 7, 30, bitmap.max_pages]) }
  var expected_place = start
  expected = plain.go_round(Set.of(writes), page_count, circuit.limit, edit expected_place).sorted()

  for is_packed in [false, true] {
    var tracker = Tracker(kind, page_count, ring_slots.pow(3)), place = start
    var pages: List<Page> = [77]
    tracker.mark_all(writes)
    if is_packed {
      packed.list_all(tracker.harvest_next_packed(circuit, edit place), edit pages)
    } else {
      tracker.harvest_next(circuit, edit place, edit pages)
    }

    expect pages == expected and place == expected_place
    tracker.harvest_all(edit pages)
    expect pages == model(writes).filter(page => not expected.has(page))
  }
}

test "going round within one word sorts the pages, and stops after the lower ones" {
  var tracker = Tracker(each(Kind.all), 10, each(1, 8)), place: Page = 5, pages = List<Page>()
  tracker.mark_all([9, 4, 1, 5, 2])
  tracker.harvest_next(Circuit { page_count: 10, limit: 4 }, edit place, edit pages)
  expect pages == [1, 2, 5, 9] and place == 3
}
