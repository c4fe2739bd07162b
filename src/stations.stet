// A tracker to be timed, and the list that its harvests fill. Both are used again and again, as a
// snapshot tool's would be.
//
// The same scan can be a tenth slower in one block of memory than in another, for as long as the
// program runs. So a station has one bitmap, and each kind of tracker takes it over in turn.
import ./bitmap { Page, PageCount, words_for }
import ./flat { Flat }
import ./history
import ./packed
import ./recorder { RecordedPass, Recording }
import ./ring { Ring, SlotCount }
import ./scan
import ./summary { Summary }
import ./tracker { Kind, Tracker, after_harvest, shape_for }

pub unique type Station {
  pub readonly page_count: PageCount,
  pub readonly ring_slots: SlotCount,
  pub readonly tracker: Tracker,
  pub readonly pages: List<Page> = [],
  spare_summary: List<u64>,  // kept here while the tracker is flat
}
  claim @tracker.shape() == shape_for(@tracker.shape().kind, @page_count, @ring_slots)
  claim if @tracker is :flat(_) {
    @spare_summary.size * 64 == words_for(@page_count) and scan.is_clear(@spare_summary)
  }
  claim every method {
    @page_count == old @page_count and @ring_slots == old @ring_slots
  }

// The system doesn't map a large block of zeros until it's written, and a harvest mustn't be timed
// waiting for that, or reading one shared page of zeros. So the lists are copies, and not new ones.
pub fn Station.new(recorded: Recording) -> Station {
  claim result.suits(recorded) and result.tracker.is_clean()

  words = bitmap.new(recorded.page_count)
  summary = List.filled(words.size / 64, u64(0))
  Station {
    page_count: recorded.page_count,
    ring_slots: recorded.ring_slots,
    tracker: :flat(Flat.of_zeros(copy words)),
    spare_summary: copy summary,
  }
}

pub spec fn Station.suits(self, recorded: Recording) -> Bool {
  @page_count == recorded.page_count and @ring_slots == recorded.ring_slots
}

pub fn Station.switch_to(edit self, kind: Kind) {
  proved require @tracker.is_clean()
  claim @tracker.is_clean() and @tracker.shape().kind == kind

  // The old tracker has to be moved out to give up its bitmap, and the field can't be left with no
  // value. So a flat tracker with no words stands in for it, which allocates nothing.
  (words, summary) = match take replace(edit @tracker, :flat(Flat.of_zeros([]))) {
    :flat(inner) => (inner.into_zeros(), @spare_summary.take())
    :summary(inner) => inner.into_zeros()
    :ring(inner) => (inner.into_bitmap() else panic("a ring keeps its bitmap")).into_zeros()
  }

  @tracker = match kind {
    :flat => {
      @spare_summary = summary
      :flat(Flat.of_zeros(words))
    }
    :summary => :summary(Summary.of_zeros(words, summary))
    :ring => :ring(Ring.with_bitmap(@page_count, @ring_slots, Summary.of_zeros(words, summary)))
  }
}

pub fn Station.prepare(edit self, pass: RecordedPass) {
  proved require @page_count == pass.page_count, @ring_slots == pass.ring_slots
  proved require if pass.continues { @tracker.holds(pass.leftovers) } else { @tracker.is_clean() }
  claim @tracker.holds(pass.backlog())

  // There's room for the result. Only a ring needs more, for its repeats, and the list keeps that.
  // It's filled with ones, so that its memory is mapped too.
  @pages.grow_to(pass.taken_count, 1)
  pass.mark(edit @tracker)
}

// Makes the harvest that ends the pass.
pub inline fn Station.harvest(edit self, pass: RecordedPass) {
  proved require @page_count == pass.page_count, @ring_slots == pass.ring_slots
  proved require @tracker.holds(pass.backlog())
  claim @pages == history.taken_by(pass.backlog().writes, pass.request, pass.place)
  claim @tracker.holds(pass.left())

  var place = pass.place
  @tracker.harvest(pass.request, edit place, edit @pages)
  spec backlog = pass.backlog()
  proof after_harvest(old @tracker, @tracker, backlog, pass.request, pass.place, place, @pages)
}

// Whether these are words of memory's bitmap, and have all that the pass's harvest leaves.
pub spec fn cover_abandoned(words: [u32], pass: RecordedPass) -> Bool {
  bitmap.all_below(words, words_for(pass.page_count))
    and every page in pass.left().writes { words.has(page / 64) }
}

// Abandons the pages that the pass's harvest left: it searches for them, and clears them. Returns
// the words that they were in.
pub fn Station.find_abandoned(edit self, pass: RecordedPass) -> List<u32> {
  proved require @page_count == pass.page_count, @tracker.holds(pass.left())
  claim @tracker.is_clean() and cover_abandoned(result, pass)

  packed.word_indexes(@tracker.harvest_all_packed())
}

// Clears them in a later lap, with no search.
pub fn Station.clear_abandoned(edit self, pass: RecordedPass, words: [u32]) {
  proved require @page_count == pass.page_count, @tracker.holds(pass.left())
  proved require cover_abandoned(words, pass)
  claim @tracker.is_clean()

  @tracker.clear(words)
}
