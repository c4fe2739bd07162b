// Boils each pass of a trace down to what's needed to set a tracker up as the pass left it. That
// takes much less memory than the writes, and much less time than making them again in each round.
import parallel
import ./bitmap { Page, PageCount }
import ./history { History }
import ./packed { Packed }
import ./ring { Ring, SlotCount }
import ./traces { Listener }
import ./tracker { Kind, Tracker }

// Only the ring cares about the order of writes, and only for those that are still in its slots.
pub type Pass { pub readonly dirty_count: Size, earlier: List<Packed>, latest: List<Page> }

pub fn Pass.mark(self, edit tracker: Tracker) {
  for part in @earlier { tracker.mark_packed(part) }
  tracker.mark_all(@latest)
}

pub data Recording { page_count: PageCount, ring_slots: SlotCount, passes: List<Pass> }

// A benchmark should see that the trackers are right on the machine that it times. So this checks
// each one's harvest of each pass, and has a record of the writes that shares no code with them.
pub type Recorder {
  recording: Recording,
  ring: Ring,
  written: Written,
  trackers: List<Tracker>,
  pages: List<Page> = [],
  told: ProofOnly<History> = proof_only(History {}),
}

pub fn Recorder.new(page_count: PageCount, ring_slots: SlotCount) -> Recorder {
  Recorder {
    recording: Recording { page_count, ring_slots, passes: [] },
    ring: Ring(page_count, ring_slots),
    written: Written { bits: List.filled(page_count.ceil_div(32), u32(0)) },
    trackers: Kind.all.map(kind => Tracker(kind, page_count, ring_slots)),
  }
}

pub Recorder is Listener {
  spec fn page_count(self) -> Int { @recording.page_count }
  spec fn history(self) -> History { @told }

  fn add_writes(edit self, writes: [Page]) {
    @ring.mark_all(writes)
    @written.add(writes)
    @told = proof_only(@told.with_writes(writes))
  }

  fn end_pass(edit self) {
    (earlier, latest) = @ring.take_contents()
    pass = Pass { dirty_count: @written.count, earlier, latest }
    for kind in Kind.all {
      edit tracker = @trackers[Int(kind)]
      pass.mark(edit tracker)
      tracker.harvest(edit @pages)
      if not @written.matches(@pages) { panic("the {kind.name} tracker returned the wrong pages") }
    }

    @written.clear(@pages)
    @recording.passes.push(pass)
    @told = proof_only(@told.with_harvest())
  }
}

pub fn Recorder.finish(take self) -> Recording { @recording }

// The pages that this pass has written, and how many there are.
type Written { bits: List<u32>, count: Size = 0 }

simd fn Written.add(edit self, writes: [Page]) {
  var added: Size = 0
  for at, page in writes {
    if writes.get(at + bitmap.prefetch_distance) is some(ahead) { @bits.prefetch(ahead / 32) }
    edit word = @bits[page / 32]
    added += Int((~word >> Int(page % 32)) & 1)
    word |= u32(1) << Int(page % 32)
  }

  @count += added
}

const pages_per_job = 1 << 16

// Whether these are the written pages, in order. If they ascend they're all different, and so with
// the right count none can be missing.
fn Written.matches(self, pages: [Page]) -> Bool {
  pages.size == @count
    and parallel
      .filled_by(pages.size.ceil_div(pages_per_job), job => {
        // Each job begins with the last page of the one before.
        start = job * pages_per_job
        @has_ascending(pages[max(start - 1, 0)..min(start + pages_per_job, pages.size)])
      })
      .all(is_right => is_right)
}

simd fn Written.has_ascending(self, pages: [Page]) -> Bool {
  var is_ascending = true, found: u32 = 1
  for at in 1..pages.size { is_ascending &= pages[at - 1] < pages[at] }
  for page in pages { found &= @bits[page / 32] >> Int(page % 32) }
  is_ascending and found == 1
}

// `pages` has to match.
fn Written.clear(edit self, pages: [Page]) {
  if pages.size > @bits.size / 8 {
    @bits.fill(0)
  } else {
    for page in pages { @bits[page / 32] = 0 }
  }

  @count = 0
}
