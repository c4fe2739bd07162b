// Boils each pass of a trace down to what's needed to set a tracker up as the pass left it. That
// takes much less memory than the writes, and much less time than making them again in each round.
part recorded_passes

import ./bitmap { Page, PageCount, words_for }
import ./bits
import ./history { Backlog, History, backlog_after, harvest_of, place_after, taken_by }
import ./listeners { Listener }
import ./packed { Packed, listed }
import ./portions { Request }
import ./ring { Ring, SlotCount }
import ./tracker { Kind, Tracker, after_harvest, shape_for }
import ./written { Written }

// A benchmark should see that the trackers are right on the machine that it times. So this checks
// each one's harvest of each pass against `Written`, which shares no code with them.
pub type Recorder {
  recording: Recording,
  ring: Ring,  // only has this pass's writes
  written: Written,
  trackers: List<Tracker>,  // only have the leftovers of earlier passes
  has_leftovers: Bool = false,
  place: Page = 0,
  pages: List<Page> = [],
  told: ProofOnly<History> = proof_only(History {}),
}
  claim @recording.is_of(@told.passes)
  claim @ring.holds(Backlog {}.with_writes(@told.pending, @recording.ring_slots))
  claim @ring.page_count == @recording.page_count and @ring.slot_count == @recording.ring_slots
  claim @written.writes == @told.unharvested() and @written.bits.size * 32 >= @recording.page_count
  claim every page in @told.unharvested() { page < @recording.page_count }
  claim @has_leftovers == not @leftovers().writes.is_empty()
  claim @place == place_after(@told.passes) and @place < @recording.page_count
  claim all_hold(@trackers, @leftovers(), @recording.page_count, @recording.ring_slots)
  claim every method { @recording.ring_slots == old @recording.ring_slots }

spec fn Recorder.leftovers(self) -> Backlog { backlog_after(@told.passes, @recording.ring_slots) }

spec fn all_hold(trackers: [Tracker], backlog: Backlog, page_count: Int, ring_slots: Int) -> Bool {
  trackers.size == Kind.all.size and every kind: Kind {
    trackers[Int(kind)].shape() == shape_for(kind, page_count, ring_slots)
      and trackers[Int(kind)].holds(backlog)
  }
}

pub fn Recorder.new(page_count: PageCount, ring_slots: SlotCount) -> Recorder {
  claim result.page_count() == page_count and result.history() == History {}
  claim result.recording.ring_slots == ring_slots

  Recorder {
    recording: Recording { page_count, ring_slots },
    ring: Ring(page_count, ring_slots),
    written: Written(page_count),
    trackers: Kind.all.map(kind => Tracker(kind, page_count, ring_slots)),
  }
}

pub Recorder is Listener {
  spec fn page_count(self) -> Int { @recording.page_count }
  spec fn history(self) -> History { @told }

  fn add_writes(edit self, writes: [Page]) {
    claim never panics
    claim terminates

    spec so_far = Backlog {}.with_writes(@told.pending, @ring.slot_count)
    @ring.mark_all(writes)
    proof ring.after_more(old @ring, @ring, so_far, writes)
    @written.add(writes)
    @told = proof_only(@told.with_writes(writes))
  }

  fn end_pass(edit self, request: Request?) {
    claim never panics
    claim terminates

    (earlier, latest) = @ring.take_contents()
    (dirty_count, start) = (@written.count, @place)
    answer = @written.start_harvest(request, edit @place)
    var pass = RecordedPass {
      page_count: @recording.page_count,
      ring_slots: @recording.ring_slots,
      leftovers: proof_only(backlog_after(@told.passes, @recording.ring_slots)),
      writes: proof_only(@told.pending),
      request,
      place: start,
      continues: @has_leftovers,
      dirty_count,
      taken_count: answer.count,
      earlier,
      latest,
    }

    // A plain harvest is timed apart from the passes before it, so it has to bring its leftovers.
    if request is none and pass.continues { pass = pass.with_leftovers(edit @trackers) }
    for kind in Kind.all {
      edit tracker = @trackers[Int(kind)]
      pass.mark(edit tracker)
      var place = start
      spec marked = tracker
      tracker.harvest(request, edit place, edit @pages)
      proof after_harvest(marked, tracker, pass.backlog(), request, start, place, @pages)
      if not @written.accepts(answer, @pages) {
        panic("the {kind.name} tracker returned the wrong pages")
      }

      if place != @place { panic("the {kind.name} tracker stopped at the wrong place") }
    }

    @written.finish_harvest(answer, @pages)
    proof history.leaves_nothing(pass.backlog().writes, request, start)
    proof history.counts_left(pass.backlog().writes, request, start)
    @has_leftovers = @written.count > 0
    @recording.passes.push(pass)
    @told = proof_only(@told.with_harvest(request))
  }
}

pub fn Recorder.finish(take self) -> Recording {
  claim result.is_of(@history().passes)

  @recording
}
