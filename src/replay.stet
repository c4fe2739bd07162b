// Runs a trace through one tracker as it's read. Nothing may be printed until the whole trace is
// known to be good, so the harvests are kept, packed, until then.
import ./bitmap { Page, PageCount, words_for }
import ./history { History, answers }
import ./listeners { Listener }
import ./packed { listed }
import ./portions { Request }
import ./replay_output { ReplayOutput }
import ./ring { SlotCount }
import ./tracker { Kind, Tracker, gives_answer }

pub type Replay {
  tracker: Tracker,
  place: Page = 0,
  output: ReplayOutput = ReplayOutput(),
  memory: ProofOnly<Int>,
  told: ProofOnly<History> = proof_only(History {}),
}
  claim @tracker.word_count() == words_for(@memory)
  claim every page: Page { @tracker.is_dirty(page) == @told.unharvested().has(page) }
  claim every page in @told.unharvested() { page < @memory }
  claim @place == history.place_after(@told.passes) and @place < @memory
  claim @output.all() == answers(@told.passes)

pub fn Replay.new(kind: Kind, page_count: PageCount, ring_slots: SlotCount) -> Replay {
  claim result.page_count() == page_count and result.history() == History {}
  claim result.tracker.shape() == tracker.shape_for(kind, page_count, ring_slots)

  Replay { tracker: Tracker(kind, page_count, ring_slots), memory: proof_only(page_count) }
}

pub Replay is Listener {
  spec fn page_count(self) -> Int { @memory }
  spec fn history(self) -> History { @told }

  fn add_writes(edit self, writes: [Page]) {
    claim never panics
    claim terminates

    @tracker.mark_all(writes)
    @told = proof_only(@told.with_writes(writes))
  }

  fn end_pass(edit self, request: Request?) {
    claim never panics
    claim terminates

    parts = @tracker.harvest_packed(request, edit @place)
    spec writes = @told.unharvested()
    proof gives_answer(old @tracker, @tracker, writes, request, old @place, @place, listed(parts))
    @output.push(parts)
    @told = proof_only(@told.with_harvest(request))
  }
}

// Returns the whole text, which only claims can read. That `add` is given it is only tested.
pub fn Replay.write<E>(self, add: fn([u8]) fails E) -> ProofOnly<List<u8>> fails E {
  claim if succeeds { result == replay_output.lines(answers(@told.passes)) }

  @output.write(add)
}

// Two replays of one trace keep the same lists, whichever trackers they use.
pub proof fn trackers_agree(a: Replay, b: Replay) {
  require a.history() == b.history()
  claim a.output.all() == b.output.all()
}
