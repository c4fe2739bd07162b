// Boils each pass of a trace down to what's needed to set a tracker up as the pass left it. That
// takes much less memory than the writes, and much less time than making them again in each round.
part proofs/recorder

import parallel
import ./bitmap { Page, PageCount, is_ascending, words_for }
import ./bits
import ./history { History, harvest_of }
import ./packed { Packed, listed }
import ./ring { Ring, SlotCount }
import ./traces { Listener }
import ./tracker { Kind, Tracker, shape_for }

// Only the ring cares about the order of writes, and only for those that are still in its slots.
pub type Pass {
  pub readonly page_count: PageCount,
  pub readonly ring_slots: SlotCount,
  pub readonly writes: ProofOnly<List<Page>>,
  pub readonly dirty_count: Size,
  earlier: List<Packed>,
  latest: List<Page>,
}
  claim @dirty_count == harvest_of(@writes).size
  claim ring.are_contents(@earlier, @latest, @writes, @ring_slots)
  claim every page in @writes { page < @page_count }
  claim every part in @earlier { part.is_below(words_for(@page_count)) }

// Leaves a clean tracker as the pass's writes would.
pub fn Pass.mark(self, edit tracker: Tracker) {
  proved require tracker.shape() == shape_for(tracker.shape().kind, @page_count, @ring_slots)
  proved require tracker.is_after([])
  claim tracker.is_after(@writes) and tracker.shape() == (old tracker).shape()

  for done, part in @earlier {
    invariant tracker.shape() == (old tracker).shape()
    invariant every page: Page { tracker.is_dirty(page) == listed(@earlier[..done]).has(page) }
    invariant if tracker is :ring(inner) {
      inner.entries().is_empty() and (done > 0 or not inner.has_overflowed)
    }

    prove every page: Page { part.pages().has(page) == part.has(page) } by {
      bits.unpacked_has(part.indexes, part.words, page)
    }

    prove listed(@earlier[..done + 1]) == listed(@earlier[..done]) + part.pages()
    tracker.mark_packed(part)
  }

  spec spilled = tracker
  spec count = ring.pushed_out(@writes, @ring_slots)
  prove @earlier[..@earlier.size] == @earlier and @writes == @writes[..count] + @latest
  tracker.mark_all(@latest)
  proof if spilled is :ring(before) and tracker is :ring(after) {
    ring.restored(before, after, @earlier, @latest, @writes)
  }
}

pub data Recording { page_count: PageCount, ring_slots: SlotCount, passes: List<Pass> }

// A benchmark should see that the trackers are right on the machine that it times. So this checks
// each one's harvest of each pass, and has a record of the writes that shares no code with them.
pub type Recorder {
  recording: Recording,
  ring: Ring,
  written: Written,
  trackers: List<Tracker>,
  pages: List<Page> = [],
  told: ProofOnly<History> = proof_only(History {}),
}
  claim @recording.passes.map(pass => pass.writes) == @told.passes.map(pass => pass.writes)
  claim @ring.is_after(@told.pending) and @written.writes == @told.pending
  claim @ring.page_count == @recording.page_count and @ring.slot_count == @recording.ring_slots
  claim @written.bits.size * 32 >= @recording.page_count
  claim every page in @told.pending { page < @recording.page_count }
  claim are_clean(@trackers, @recording.page_count, @recording.ring_slots)
  claim every method { @recording.ring_slots == old @recording.ring_slots }

spec fn are_clean(trackers: [Tracker], page_count: Int, ring_slots: Int) -> Bool {
  trackers.size == Kind.all.size and every kind: Kind {
    trackers[Int(kind)].shape() == shape_for(kind, page_count, ring_slots)
      and trackers[Int(kind)].is_after([])
  }
}

pub fn Recorder.new(page_count: PageCount, ring_slots: SlotCount) -> Recorder {
  claim result.page_count() == page_count and result.history() == History {}
  claim result.recording.ring_slots == ring_slots

  Recorder {
    recording: Recording { page_count, ring_slots, passes: [] },
    ring: Ring(page_count, ring_slots),
    written: Written { bits: List.filled(page_count.ceil_div(32), u32(0)) },
    trackers: Kind.all.map(kind => Tracker(kind, page_count, ring_slots)),
  }
}

pub Recorder is Listener {
  spec fn page_count(self) -> Int { @recording.page_count }
  spec fn history(self) -> History { @told }

  fn add_writes(edit self, writes: [Page]) {
    claim never panics
    claim terminates

    @ring.mark_all(writes)
    proof ring.after_more(old @ring, @ring, @told.pending, writes)
    @written.add(writes)
    @told = proof_only(@told.with_writes(writes))
  }

  fn end_pass(edit self) {
    claim never panics
    claim terminates

    (earlier, latest) = @ring.take_contents()
    pass = Pass {
      page_count: @recording.page_count,
      ring_slots: @recording.ring_slots,
      writes: @written.writes,
      dirty_count: @written.count,
      earlier,
      latest,
    }

    for done, kind in Kind.all {
      invariant done == 0 or @pages == harvest_of(@told.pending)

      edit tracker = @trackers[Int(kind)]
      pass.mark(edit tracker)
      tracker.harvest(edit @pages)
      proof history.only_one_harvest(@pages, @told.pending)
      if not @written.matches(@pages) { panic("the {kind.name} tracker returned the wrong pages") }
    }

    @written.clear(@pages)
    @recording.passes.push(pass)
    @told = proof_only(@told.with_harvest(none))
  }
}

pub fn Recorder.finish(take self) -> Recording {
  claim result.passes.map(pass => pass.writes) == @history().passes.map(pass => pass.writes)

  @recording
}

// The pages that this pass has written, and how many there are.
type Written { bits: List<u32>, count: Size = 0, writes: ProofOnly<List<Page>> = proof_only([]) }
  claim has_bits_of(@bits, @writes) and @count == harvest_of(@writes).size
  claim every method { @bits.size == old @bits.size }

simd fn Written.add(edit self, writes: [Page]) {
  proved require every page in writes { page < @bits.size * 32 }
  claim @writes == old @writes + writes

  var added: Size = 0
  for at, page in writes {
    invariant @count + added == harvest_of(@writes + writes[..at]).size

    proof history.one_more_write(@writes + writes[..at], page)
    proof sets_one_more(@bits, @writes + writes[..at], page)
    if writes.get(at + bitmap.prefetch_distance) is some(ahead) { @bits.prefetch(ahead / 32) }
    edit word = @bits[page / 32]
    added += Int((~word >> Int(page % 32)) & 1)
    word |= u32(1) << Int(page % 32)
  }

  @count += added
  @writes = proof_only(@writes + writes)
}

const pages_per_job = 1 << 16

// Whether these are the written pages, in order. If they ascend they're all different, and so with
// the right count none can be missing.
fn Written.matches(self, pages: [Page]) -> Bool {
  proved require every page in pages { page < @bits.size * 32 }
  claim if pages == harvest_of(@writes) { result }

  pages.size == @count
    and parallel
      .filled_by(pages.size.ceil_div(pages_per_job), job => {
        // Each job begins with the last page of the one before.
        start = job * pages_per_job
        @has_ascending(pages[max(start - 1, 0)..min(start + pages_per_job, pages.size)])
      })
      .all(is_right => is_right)
}

simd fn Written.has_ascending(self, pages: [Page]) -> Bool {
  proved require every page in pages { page < @bits.size * 32 }
  claim if is_ascending(pages) and every page in pages { @writes.has(page) } { result }

  var is_in_order = true, found: u32 = 1
  for at in 1..pages.size { is_in_order &= pages[at - 1] < pages[at] }

  for page in pages { found &= @bits[page / 32] >> Int(page % 32) }

  is_in_order and found == 1
}

fn Written.clear(edit self, pages: [Page]) {
  proved require pages == harvest_of(@writes)
  claim @writes == []

  if pages.size > @bits.size / 8 {
    @bits.fill(0)
  } else {
    for done, page in pages {
      invariant every index in 0..@bits.size {
        @bits[index] == 0 or @bits[index] == (old @bits)[index]
      }

      invariant every at in 0..done { @bits[pages[at] / 32] == 0 }

      @bits[page / 32] = 0
    }
  }

  @writes = proof_only([])
  @count = 0
}
