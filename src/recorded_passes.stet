// What the recorder keeps of a trace, and how a tracker is set up from that.
part of recorder

// Only the ring cares about the order of writes, and only for those that are still in its slots.
//
// A backlog may take thousands of partial harvests, so their passes don't each keep a copy of it.
// Such a pass `continues`: it has only its own writes, to mark on top of what the last one left.
pub type RecordedPass {
  pub readonly page_count: PageCount,
  pub readonly ring_slots: SlotCount,
  pub readonly leftovers: ProofOnly<Backlog>,
  pub readonly writes: ProofOnly<List<Page>>,
  pub readonly request: Request?,
  pub readonly place: Page,  // the trace's, before this harvest
  pub readonly continues: Bool,
  pub readonly dirty_count: Size,
  pub readonly taken_count: Size,
  earlier: List<Packed>,
  latest: List<Page>,
}
  claim @leftovers.fits(@ring_slots) and not (@continues and @leftovers.writes.is_empty())
  claim @dirty_count == harvest_of(@backlog().writes).size
  claim @taken_count == taken_by(@backlog().writes, @request, @place).size
  claim ring.are_contents(@earlier, @latest, @kept())
  claim every page in @backlog().writes { page < @page_count }
  claim every part in @earlier { part.is_below(words_for(@page_count)) }
  claim @place < @page_count
    and if @request is some(request) { request.fits(@page_count) } else { true }

// What a tracker holds just before the pass's harvest, and just after it.
pub spec fn RecordedPass.backlog(self) -> Backlog { @leftovers.with_writes(@writes, @ring_slots) }
pub spec fn RecordedPass.left(self) -> Backlog { @backlog().with_harvest(@request, @place) }

spec fn RecordedPass.kept(self) -> Backlog {
  if @continues { Backlog {}.with_writes(@writes, @ring_slots) } else { @backlog() }
}

// How many of its writes a ring keeps in its slots.
pub fn RecordedPass.entry_count(self) -> Size { @latest.size }

// Leaves a tracker as the pass's writes would.
pub fn RecordedPass.mark(self, edit tracker: Tracker) {
  proved require tracker.shape() == shape_for(tracker.shape().kind, @page_count, @ring_slots)
  proved require if @continues { tracker.holds(@leftovers) } else { tracker.is_clean() }
  claim tracker.holds(@backlog()) and tracker.shape() == (old tracker).shape()

  for done, part in @earlier {
    invariant tracker.shape() == (old tracker).shape()
    invariant every page: Page {
      tracker.is_dirty(page) == ((old tracker).is_dirty(page) or listed(@earlier[..done]).has(page))
    }

    invariant if old tracker is :ring(start) and tracker is :ring(inner) {
      inner.entries() == start.entries()
        and (done > 0 or inner.has_overflowed == start.has_overflowed)
        and every page: Page {
          inner.has_spilled(page) == (start.has_spilled(page) or listed(@earlier[..done]).has(page))
        }
    }

    prove every page: Page { part.pages().has(page) == part.has(page) } by {
      bits.unpacked_has(part.indexes, part.words, page)
    }

    prove listed(@earlier[..done + 1]) == listed(@earlier[..done]) + part.pages()
    tracker.mark_packed(part)
  }

  spec spilled = tracker
  spec kept = @kept()
  prove @earlier[..@earlier.size] == @earlier
    and kept.writes == kept.writes[..kept.spilled] + @latest
  tracker.mark_all(@latest)
  proof if old tracker is :ring(start) and spilled is :ring(before) and tracker is :ring(after) {
    if @continues {
      ring.continued(start, before, after, @earlier, @latest, @leftovers, @writes)
    } else {
      ring.restored(before, after, @earlier, @latest, kept)
    }
  }
}

// The same pass, to be marked on a clean tracker. This empties the trackers, which had its
// leftovers.
fn RecordedPass.with_leftovers(take self, edit trackers: [Tracker]) -> RecordedPass {
  proved require @continues, all_hold(trackers, @leftovers, @page_count, @ring_slots)
  claim all_hold(trackers, Backlog {}, result.page_count, result.ring_slots)
    and not result.continues
  claim result.page_count == old @page_count and result.ring_slots == old @ring_slots
  claim result.leftovers == old @leftovers and result.writes == old @writes
  claim result.request == old @request and result.place == old @place

  @mark(edit trackers[Int(Kind.ring)])
  (earlier, latest) = match edit trackers[Int(Kind.ring)] {
    :ring(inner) => inner.take_contents()
    else => never
  }

  for kind in Kind.all { _ = trackers[Int(kind)].harvest_all_packed() }
  RecordedPass { ..self, continues: false, earlier, latest }
}

// The passes of one trace or more.
pub type Recording {
  pub readonly page_count: PageCount,
  pub readonly ring_slots: SlotCount,
  pub readonly passes: List<RecordedPass> = [],
}
  claim every pass in @passes {
    pass.page_count == @page_count and pass.ring_slots == @ring_slots
  }
  claim every at, pass in @passes {
    if pass.continues {
      pass.request is not none and at > 0 and pass.leftovers == @passes[at - 1].left()
    }
  }

// The later trace starts clean, whatever this one left.
pub fn Recording.append(edit self, take later: Recording) {
  proved require later.page_count == @page_count
  claim @passes == old @passes + later.passes
  claim @page_count == old @page_count and @ring_slots == old @ring_slots

  if later.ring_slots != @ring_slots { panic("one size of ring is used throughout") }
  @passes.append(later.passes)
}

// Each pass is the trace's own, and has the leftovers and the place that those before it left.
pub spec fn Recording.is_of(self, passes: [history.Pass]) -> Bool {
  @passes.size == passes.size and every at, pass in @passes {
    pass.writes == passes[at].writes
      and pass.request == passes[at].request
      and pass.place == place_after(passes[..at])
      and pass.leftovers == backlog_after(passes[..at], @ring_slots)
  }
}
