// Boils each pass of a trace down to what's needed to set a tracker up as the pass left it. That
// takes much less memory than the writes, and much less time than making them again in each round.
import ./bitmap { Page, PageCount, words_for }
import ./bits
import ./history { Backlog, History, backlog_after, harvest_of, place_after, taken_by }
import ./packed { Packed, listed }
import ./portions { Request }
import ./ring { Ring, SlotCount }
import ./traces { Listener }
import ./tracker { Kind, Tracker, after_request, shape_for }
import ./written { Written }

// Only the ring cares about the order of writes, and only for those that are still in its slots.
//
// A backlog may take thousands of partial harvests, so their passes don't each keep a copy of it.
// Such a pass `continues`: it has only its own writes, to mark on top of what the last one left.
pub type Pass {
  pub readonly page_count: PageCount,
  pub readonly ring_slots: SlotCount,
  pub readonly leftovers: ProofOnly<Backlog>,
  pub readonly writes: ProofOnly<List<Page>>,
  pub readonly request: Request?,
  pub readonly place: Page,  // the trace's, before this harvest
  pub readonly continues: Bool,
  pub readonly dirty_count: Size,
  pub readonly taken_count: Size,
  earlier: List<Packed>,
  latest: List<Page>,
}
  claim @leftovers.fits(@ring_slots) and not (@continues and @leftovers.writes.is_empty())
  claim @dirty_count == harvest_of(@backlog().writes).size
  claim @taken_count == taken_by(@backlog().writes, @request, @place).size
  claim ring.are_contents(@earlier, @latest, @kept())
  claim every page in @backlog().writes { page < @page_count }
  claim every part in @earlier { part.is_below(words_for(@page_count)) }
  claim @place < @page_count
    and if @request is some(request) { request.fits(@page_count) } else { true }

// What a tracker holds just before the pass's harvest, and just after it.
pub spec fn Pass.backlog(self) -> Backlog { @leftovers.with_writes(@writes, @ring_slots) }
pub spec fn Pass.left(self) -> Backlog { @backlog().with_harvest(@request, @place) }

spec fn Pass.kept(self) -> Backlog {
  if @continues { Backlog {}.with_writes(@writes, @ring_slots) } else { @backlog() }
}

// How many of its writes a ring keeps in its slots.
pub fn Pass.entry_count(self) -> Size { @latest.size }

// Leaves a tracker as the pass's writes would.
pub fn Pass.mark(self, edit tracker: Tracker) {
  proved require tracker.shape() == shape_for(tracker.shape().kind, @page_count, @ring_slots)
  proved require if @continues { tracker.holds(@leftovers) } else { tracker.is_clean() }
  claim tracker.holds(@backlog()) and tracker.shape() == (old tracker).shape()

  for done, part in @earlier {
    invariant tracker.shape() == (old tracker).shape()
    invariant every page: Page {
      tracker.is_dirty(page) == ((old tracker).is_dirty(page) or listed(@earlier[..done]).has(page))
    }

    invariant if old tracker is :ring(start) and tracker is :ring(inner) {
      inner.entries() == start.entries()
        and (done > 0 or inner.has_overflowed == start.has_overflowed)
        and every page: Page {
          inner.has_spilled(page) == (start.has_spilled(page) or listed(@earlier[..done]).has(page))
        }
    }

    prove every page: Page { part.pages().has(page) == part.has(page) } by {
      bits.unpacked_has(part.indexes, part.words, page)
    }

    prove listed(@earlier[..done + 1]) == listed(@earlier[..done]) + part.pages()
    tracker.mark_packed(part)
  }

  spec spilled = tracker
  spec kept = @kept()
  prove @earlier[..@earlier.size] == @earlier
    and kept.writes == kept.writes[..kept.spilled] + @latest
  tracker.mark_all(@latest)
  proof if old tracker is :ring(start) and spilled is :ring(before) and tracker is :ring(after) {
    if @continues {
      ring.continued(start, before, after, @earlier, @latest, @leftovers, @writes)
    } else {
      ring.restored(before, after, @earlier, @latest, kept)
    }
  }
}

// The same pass, to be marked on a clean tracker. This empties the trackers, which had its
// leftovers.
fn Pass.with_leftovers(take self, edit trackers: [Tracker]) -> Pass {
  proved require @continues, all_hold(trackers, @leftovers, @page_count, @ring_slots)
  claim all_hold(trackers, Backlog {}, result.page_count, result.ring_slots)
    and not result.continues
  claim result.page_count == old @page_count and result.ring_slots == old @ring_slots
  claim result.leftovers == old @leftovers and result.writes == old @writes
  claim result.request == old @request and result.place == old @place

  @mark(edit trackers[Int(Kind.ring)])
  (earlier, latest) = match edit trackers[Int(Kind.ring)] {
    :ring(inner) => inner.take_contents()
    else => never
  }

  for kind in Kind.all { _ = trackers[Int(kind)].harvest_packed() }
  Pass { ..self, continues: false, earlier, latest }
}

// The passes of one trace or more.
pub type Recording {
  pub readonly page_count: PageCount,
  pub readonly ring_slots: SlotCount,
  pub readonly passes: List<Pass> = [],
}
  claim every pass in @passes {
    pass.page_count == @page_count and pass.ring_slots == @ring_slots
  }
  claim every at, pass in @passes {
    if pass.continues {
      pass.request is not none and at > 0 and pass.leftovers == @passes[at - 1].left()
    }
  }

// The later trace starts clean, whatever this one left.
pub fn Recording.append(edit self, take later: Recording) {
  proved require later.page_count == @page_count
  claim @passes == old @passes + later.passes
  claim @page_count == old @page_count and @ring_slots == old @ring_slots

  if later.ring_slots != @ring_slots { panic("one size of ring is used throughout") }
  @passes.append(later.passes)
}

// Each pass is the trace's own, and has the leftovers and the place that those before it left.
pub spec fn Recording.is_of(self, passes: [history.Pass]) -> Bool {
  @passes.size == passes.size and every at, pass in @passes {
    pass.writes == passes[at].writes
      and pass.request == passes[at].request
      and pass.place == place_after(passes[..at])
      and pass.leftovers == backlog_after(passes[..at], @ring_slots)
  }
}

// A benchmark should see that the trackers are right on the machine that it times. So this checks
// each one's harvest of each pass, and has a record of the writes that shares no code with them.
pub type Recorder {
  recording: Recording,
  ring: Ring,  // only has this pass's writes
  written: Written,
  trackers: List<Tracker>,  // only have the leftovers of earlier passes
  has_leftovers: Bool = false,
  place: Page = 0,
  pages: List<Page> = [],
  told: ProofOnly<History> = proof_only(History {}),
}
  claim @recording.is_of(@told.passes)
  claim @ring.holds(Backlog {}.with_writes(@told.pending, @recording.ring_slots))
  claim @ring.page_count == @recording.page_count and @ring.slot_count == @recording.ring_slots
  claim @written.writes == @told.unharvested() and @written.bits.size * 32 >= @recording.page_count
  claim every page in @told.unharvested() { page < @recording.page_count }
  claim @has_leftovers == not @leftovers().writes.is_empty()
  claim @place == place_after(@told.passes) and @place < @recording.page_count
  claim all_hold(@trackers, @leftovers(), @recording.page_count, @recording.ring_slots)
  claim every method { @recording.ring_slots == old @recording.ring_slots }

spec fn Recorder.leftovers(self) -> Backlog { backlog_after(@told.passes, @recording.ring_slots) }

spec fn all_hold(trackers: [Tracker], backlog: Backlog, page_count: Int, ring_slots: Int) -> Bool {
  trackers.size == Kind.all.size and every kind: Kind {
    trackers[Int(kind)].shape() == shape_for(kind, page_count, ring_slots)
      and trackers[Int(kind)].holds(backlog)
  }
}

pub fn Recorder.new(page_count: PageCount, ring_slots: SlotCount) -> Recorder {
  claim result.page_count() == page_count and result.history() == History {}
  claim result.recording.ring_slots == ring_slots

  Recorder {
    recording: Recording { page_count, ring_slots },
    ring: Ring(page_count, ring_slots),
    written: Written(page_count),
    trackers: Kind.all.map(kind => Tracker(kind, page_count, ring_slots)),
  }
}

pub Recorder is Listener {
  spec fn page_count(self) -> Int { @recording.page_count }
  spec fn history(self) -> History { @told }

  fn add_writes(edit self, writes: [Page]) {
    claim never panics
    claim terminates

    spec so_far = Backlog {}.with_writes(@told.pending, @ring.slot_count)
    @ring.mark_all(writes)
    proof ring.after_more(old @ring, @ring, so_far, writes)
    @written.add(writes)
    @told = proof_only(@told.with_writes(writes))
  }

  fn end_pass(edit self) {
    claim never panics
    claim terminates

    (earlier, latest) = @ring.take_contents()
    var pass = Pass {
      page_count: @recording.page_count,
      ring_slots: @recording.ring_slots,
      leftovers: proof_only(backlog_after(@told.passes, @recording.ring_slots)),
      writes: proof_only(@told.pending),
      request: none,
      place: @place,
      continues: @has_leftovers,
      dirty_count: @written.count,
      taken_count: @written.count,
      earlier,
      latest,
    }

    if pass.continues { pass = pass.with_leftovers(edit @trackers) }
    for kind in Kind.all {
      edit tracker = @trackers[Int(kind)]
      pass.mark(edit tracker)
      tracker.harvest(edit @pages)
      proof history.only_one_harvest(@pages, @written.writes)
      if not @written.matches(@pages) { panic("the {kind.name} tracker returned the wrong pages") }
    }

    @written.clear(@pages)
    @has_leftovers = false
    @recording.passes.push(pass)
    @told = proof_only(@told.with_harvest(none))
  }

  fn end_partial_pass(edit self, request: Request) {
    claim never panics
    claim terminates

    (earlier, latest) = @ring.take_contents()
    (dirty_count, start) = (@written.count, @place)
    expected = match request {
      :portion(portion) => @written.remove(portion)
      :next(circuit) => @written.remove_next(circuit, edit @place)
    }

    pass = Pass {
      page_count: @recording.page_count,
      ring_slots: @recording.ring_slots,
      leftovers: proof_only(backlog_after(@told.passes, @recording.ring_slots)),
      writes: proof_only(@told.pending),
      request,
      place: start,
      continues: @has_leftovers,
      dirty_count,
      taken_count: expected.size,
      earlier,
      latest,
    }

    for kind in Kind.all {
      edit tracker = @trackers[Int(kind)]
      pass.mark(edit tracker)
      var place = start
      spec marked = tracker
      tracker.harvest_request(request, edit place, edit @pages)
      proof after_request(marked, tracker, pass.backlog(), request, start, place, @pages)
      if @pages != expected { panic("the {kind.name} tracker returned the wrong pages") }
      if place != @place { panic("the {kind.name} tracker stopped at the wrong place") }
    }

    proof history.leaves_nothing(pass.backlog().writes, request, start)
    proof history.counts_left(pass.backlog().writes, request, start)
    @has_leftovers = @written.count > 0
    @recording.passes.push(pass)
    @told = proof_only(@told.with_harvest(request))
  }
}

pub fn Recorder.finish(take self) -> Recording {
  claim result.is_of(@history().passes)

  @recording
}
