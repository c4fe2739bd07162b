// A tracker to be timed, and the list that its harvests fill. Both are used again and again, as a
// snapshot tool's would be.
import ./bitmap { Page, PageCount }
import ./history
import ./recorder { Pass, Recording }
import ./ring { SlotCount }
import ./tracker { Kind, Tracker, after_request, shape_for }

pub type Station {
  pub readonly page_count: PageCount,
  pub readonly ring_slots: SlotCount,
  pub readonly tracker: Tracker,
  pub readonly pages: List<Page> = [],
}
  claim @tracker.shape() == shape_for(@tracker.shape().kind, @page_count, @ring_slots)
  claim every method {
    @page_count == old @page_count and @ring_slots == old @ring_slots
  }

pub fn Station.new(kind: Kind, recorded: Recording) -> Station {
  claim result.suits(recorded) and result.tracker.is_clean()

  (page_count, ring_slots) = (recorded.page_count, recorded.ring_slots)
  Station { page_count, ring_slots, tracker: Tracker.mapped(kind, page_count, ring_slots) }
}

pub spec fn Station.suits(self, recorded: Recording) -> Bool {
  @page_count == recorded.page_count and @ring_slots == recorded.ring_slots
}

pub fn Station.prepare(edit self, pass: Pass) {
  proved require @page_count == pass.page_count, @ring_slots == pass.ring_slots
  proved require if pass.continues { @tracker.holds(pass.leftovers) } else { @tracker.is_clean() }
  claim @tracker.holds(pass.backlog())

  // There's room for the result. Only a ring needs more, for its repeats, and the list keeps that.
  // It's filled with ones, so that its memory is mapped too.
  @pages.grow_to(pass.taken_count, 1)
  pass.mark(edit @tracker)
}

// Makes the harvest that ends the pass.
pub inline fn Station.harvest(edit self, pass: Pass) {
  proved require @page_count == pass.page_count, @ring_slots == pass.ring_slots
  proved require @tracker.holds(pass.backlog())
  claim @pages == history.taken_by(pass.backlog().writes, pass.request, pass.place)
  claim @tracker.holds(pass.left())

  if pass.request is some(request) {
    var place = pass.place
    @tracker.harvest_request(request, edit place, edit @pages)
    proof after_request(old @tracker, @tracker, pass.backlog(), request, pass.place, place, @pages)
  } else {
    @tracker.harvest(edit @pages)
    proof history.only_one_harvest(@pages, pass.backlog().writes)
  }
}

pub fn Station.clear(edit self) {
  claim @tracker.is_clean()

  _ = @tracker.harvest_packed()
}
