// The three trackers behind one interface.
import ./bitmap { Page, PageCount, all_fit, is_ascending, words_for }
import ./flat { Flat }
import ./history { Backlog }
import ./packed { Packed, listed }
import ./portions { Circuit, Portion, Request }
import ./ring { Ring, SlotCount }
import ./summary { Summary }

pub type Kind = flat | summary | ring

pub type Tracker = flat(Flat) | summary(Summary) | ring(Ring)

// Only a ring uses `ring_slots`.
pub fn Tracker.new(kind: Kind, page_count: PageCount, ring_slots: SlotCount) -> Tracker {
  claim every page: Page { not result.is_dirty(page) }
  claim result.shape() == shape_for(kind, page_count, ring_slots) and result.is_clean()

  match kind {
    :flat => :flat(Flat(page_count))
    :summary => :summary(Summary(page_count))
    :ring => :ring(Ring(page_count, ring_slots))
  }
}

// A new tracker to be timed. The system doesn't map a large block of zeros until it's written, and
// a harvest mustn't be timed waiting for that, or reading one shared page of zeros. So a flat
// tracker, which reads words that were never marked, is a copy and not a new one.
pub fn Tracker.mapped(kind: Kind, page_count: PageCount, ring_slots: SlotCount) -> Tracker {
  claim result.shape() == shape_for(kind, page_count, ring_slots) and result.is_clean()

  blank = Tracker(kind, page_count, ring_slots)
  if kind is :flat { copy blank } else { blank }
}

// What never changes in a tracker.
pub spec data Shape { kind: Kind, word_count: Int, ring_slots: Int }

pub spec fn shape_for(kind: Kind, page_count: Int, ring_slots: Int) -> Shape {
  Shape {
    kind,
    word_count: words_for(page_count),
    ring_slots: if kind is :ring { ring_slots } else { 0 },
  }
}

pub spec fn Tracker.shape(self) -> Shape {
  match self {
    :flat(inner) => Shape { kind: :flat, word_count: inner.words.size, ring_slots: 0 }
    :summary(inner) => Shape { kind: :summary, word_count: inner.words.size, ring_slots: 0 }
    :ring(inner) => shape_for(:ring, inner.page_count, inner.slot_count)
  }
}

pub spec fn Tracker.word_count(self) -> Int { @shape().word_count }

// The tracker has just these writes. Only a ring cares about their order.
pub spec fn Tracker.holds(self, backlog: Backlog) -> Bool {
  (every page: Page { @is_dirty(page) == backlog.writes.has(page) })
    and if self is :ring(inner) { inner.holds(backlog) } else { true }
}

pub spec fn Tracker.is_clean(self) -> Bool { @holds(Backlog {}) }

pub spec fn Tracker.is_dirty(self, page: Page) -> Bool {
  match self {
    :flat(inner) => inner.is_dirty(page)
    :summary(inner) => inner.is_dirty(page)
    :ring(inner) => inner.is_dirty(page)
  }
}

pub fn Tracker.mark_all(edit self, writes: [Page]) {
  proved require all_fit(writes, @word_count())
  claim @shape() == (old self).shape()
  claim every page: Page {
    @is_dirty(page) == ((old self).is_dirty(page) or writes.has(page))
  }

  claim if (old self).is_clean() { @holds(Backlog {}.with_writes(writes, @shape().ring_slots)) }
  claim if old self is :ring(before) and self is :ring(after) {
    ring.adds_writes(before, after, writes)
  }

  match edit self {
    :flat(inner) => inner.mark_all(writes)
    :summary(inner) => inner.mark_all(writes)
    :ring(inner) => inner.mark_all(writes)
  }
}

pub fn Tracker.mark_packed(edit self, pages: Packed) {
  proved require pages.is_below(@word_count())
  claim every page: Page {
    @is_dirty(page) == ((old self).is_dirty(page) or pages.has(page))
  }

  claim @shape() == (old self).shape()

  claim if old self is :ring(before) and self is :ring(after) {
    after.entries() == before.entries() and every page: Page {
      after.has_spilled(page) == (before.has_spilled(page) or pages.has(page))
    }
  }

  match edit self {
    :flat(inner) => inner.mark_packed(pages)
    :summary(inner) => inner.mark_packed(pages)
    :ring(inner) => inner.mark_packed(pages)
  }
}

// Replaces what `pages` holds with the dirty pages. The caller keeps the list from pass to pass, so
// that a harvest needn't allocate its result.
pub fn Tracker.harvest(edit self, edit pages: List<Page>) {
  claim @is_clean()
  claim @shape() == (old self).shape()
  claim is_ascending(pages)
  claim every page: Page { pages.has(page) == (old self).is_dirty(page) }
  claim every page: Page {
    @is_dirty(page) == ((old self).is_dirty(page) and not pages.has(page))
  }

  match edit self {
    :flat(inner) => inner.harvest(edit pages)
    :summary(inner) => inner.harvest(edit pages)
    :ring(inner) => inner.harvest(edit pages)
  }
}

// A harvest that leaves its pages packed, in parts that follow each other.
pub fn Tracker.harvest_packed(edit self) -> List<Packed> {
  claim is_ascending(listed(result))
  claim every page: Page { listed(result).has(page) == (old self).is_dirty(page) }
  claim every page: Page { not @is_dirty(page) }
  claim @is_clean()
  claim every part in result { part.is_below(@word_count()) }
  claim @shape() == (old self).shape()

  match edit self {
    :flat(inner) => inner.harvest_packed()
    :summary(inner) => inner.harvest_packed()
    :ring(inner) => inner.harvest_packed()
  }
}

// Replaces what `pages` holds with the dirty pages that are asked for. The others stay dirty.
pub inline fn Tracker.harvest_request(
  edit self,
  request: Request,
  edit place: Page,
  edit pages: List<Page>,
) {
  proved require @can_serve(request, place)

  match request {
    :portion(portion) => @harvest_portion(portion, edit pages)
    :next(circuit) => @harvest_next(circuit, edit place, edit pages)
  }
}

// A partial harvest that leaves its pages packed.
pub inline fn Tracker.take_request(edit self, request: Request, edit place: Page) -> List<Packed> {
  proved require @can_serve(request, place)

  match request {
    :portion(portion) => @take_portion(portion)
    :next(circuit) => @take_next(circuit, edit place)
  }
}

pub spec fn Tracker.can_serve(self, request: Request, place: Page) -> Bool {
  match request {
    :portion(portion) => portion.last < @word_count() * 64
    :next(circuit) => place < circuit.page_count <= @word_count() * 64
  }
}

fn Tracker.harvest_portion(edit self, portion: Portion, edit pages: List<Page>) {
  proved require portion.last < @word_count() * 64
  claim gives_portion(old self, self, portion, pages)

  match edit self {
    :flat(inner) => packed.list_all(inner.take_portion(portion), edit pages)
    :summary(inner) => packed.list_all(inner.take_portion(portion), edit pages)
    :ring(inner) => inner.harvest_portion(portion, edit pages)
  }
}

fn Tracker.take_portion(edit self, portion: Portion) -> List<Packed> {
  proved require portion.last < @word_count() * 64
  claim gives_portion(old self, self, portion, listed(result))

  match edit self {
    :flat(inner) => inner.take_portion(portion)
    :summary(inner) => inner.take_portion(portion)
    :ring(inner) => inner.take_portion(portion)
  }
}

// The pages come out sorted, so those from below the place are first.
fn Tracker.harvest_next(edit self, circuit: Circuit, edit place: Page, edit pages: List<Page>) {
  proved require place < circuit.page_count <= @word_count() * 64

  // Only a ring's slots give a list directly. It mustn't be timed packing and unpacking that.
  if self is not :ring(inner) or inner.has_overflowed {
    return packed.list_all(@take_next(circuit, edit place), edit pages)
  }

  var lower = List<Page>()
  @harvest_portion(circuit.upper(place), edit pages)
  if circuit.lower(place, pages.size) is some(rest) { @harvest_portion(rest, edit lower) }
  place = circuit.place_after(place, lower.last() else pages.last())
  if lower.is_empty() { return }
  pages.extend(lower)
  pages.rotate_right(lower.size)
}

fn Tracker.take_next(edit self, circuit: Circuit, edit place: Page) -> List<Packed> {
  proved require place < circuit.page_count <= @word_count() * 64

  upper = @take_portion(circuit.upper(place))
  rest = circuit.lower(place, packed.count_pages(upper)) else {
    place = circuit.place_after(place, packed.last_page(upper))
    return upper
  }

  var parts = @take_portion(rest)
  place = circuit.place_after(place, packed.last_page(parts) else packed.last_page(upper))
  parts.append(upper)
  parts
}

// `pages` is just that portion of `before`'s dirty pages, and `after` has lost no other.
pub spec fn gives_portion(before: Tracker, after: Tracker, portion: Portion, pages: [Int]) -> Bool {
  after.shape() == before.shape()
    and is_ascending(pages)
    and pages.size <= portion.limit
    and (every page: Page {
      pages.has(page) == (before.is_dirty(page) and portion.reaches(pages, page))
    })
    and (every page: Page {
      after.is_dirty(page) == (before.is_dirty(page) and not pages.has(page))
    })
    and if before is :ring(old_ring) and after is :ring(new_ring) {
      ring.gives_portion(old_ring, new_ring, portion, pages)
    } else {
      true
    }
}

// A partial harvest returns the right answer, and leaves a tracker with just the other writes.
pub proof fn after_portion(
  before: Tracker,
  after: Tracker,
  backlog: Backlog,
  portion: Portion,
  place: Page,
  pages: [Page],
) {
  require before.holds(backlog), gives_portion(before, after, portion, pages)
  claim pages == history.portion_of(backlog.writes, portion)
  claim after.holds(backlog.with_harvest(Request.portion(portion), place))

  history.only_one_portion(pages, backlog.writes, portion)
  if before is :ring(old_ring) and after is :ring(new_ring) {
    ring.after_portion(old_ring, new_ring, backlog, portion, place, pages)
  }
}
