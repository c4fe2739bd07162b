// The three trackers behind one interface.
//
// Here and in each tracker and scan, a harvest is named for what it takes: `all`, a `portion` or
// the `next` pages. It lists them in the caller's `pages`, unless its name ends in `packed`, when
// it returns them in `Packed` parts that follow each other. `harvest` and `harvest_packed` make
// whichever one a pass asks for.
import ./bitmap { Page, PageCount, all_fit, is_ascending, words_for }
import ./flat { Flat }
import ./history { Backlog }
import ./packed { Packed, listed }
import ./portions { Circuit, Portion, Request }
import ./ring { Ring, SlotCount }
import ./summary { Summary }

pub type Kind = flat | summary | ring

pub type Tracker = flat(Flat) | summary(Summary) | ring(Ring)

// Only a ring uses `ring_slots`.
pub fn Tracker.new(kind: Kind, page_count: PageCount, ring_slots: SlotCount) -> Tracker {
  claim result.shape() == shape_for(kind, page_count, ring_slots) and result.is_clean()

  match kind {
    :flat => :flat(Flat(page_count))
    :summary => :summary(Summary(page_count))
    :ring => :ring(Ring(page_count, ring_slots))
  }
}

// What never changes in a tracker.
pub spec data Shape { kind: Kind, word_count: Int, ring_slots: Int }

pub spec fn shape_for(kind: Kind, page_count: Int, ring_slots: Int) -> Shape {
  Shape {
    kind,
    word_count: words_for(page_count),
    ring_slots: if kind is :ring { ring_slots } else { 0 },
  }
}

pub spec fn Tracker.shape(self) -> Shape {
  match self {
    :flat(inner) => Shape { kind: :flat, word_count: inner.words.size, ring_slots: 0 }
    :summary(inner) => Shape { kind: :summary, word_count: inner.words.size, ring_slots: 0 }
    :ring(inner) => shape_for(:ring, inner.page_count, inner.slot_count)
  }
}

pub spec fn Tracker.word_count(self) -> Int { @shape().word_count }

// The tracker has just these writes. Only a ring cares about their order.
pub spec fn Tracker.holds(self, backlog: Backlog) -> Bool {
  (every page: Page { @is_dirty(page) == backlog.writes.has(page) })
    and if self is :ring(inner) { inner.holds(backlog) } else { true }
}

pub spec fn Tracker.is_clean(self) -> Bool { @holds(Backlog {}) }

pub spec fn Tracker.is_dirty(self, page: Page) -> Bool {
  match self {
    :flat(inner) => inner.is_dirty(page)
    :summary(inner) => inner.is_dirty(page)
    :ring(inner) => inner.is_dirty(page)
  }
}

pub fn Tracker.mark_all(edit self, writes: [Page]) {
  proved require all_fit(writes, @word_count())
  claim @shape() == (old self).shape()
  claim every page: Page {
    @is_dirty(page) == ((old self).is_dirty(page) or writes.has(page))
  }

  claim if (old self).is_clean() { @holds(Backlog {}.with_writes(writes, @shape().ring_slots)) }
  claim if old self is :ring(before) and self is :ring(after) {
    ring.adds_writes(before, after, writes)
  }

  match edit self {
    :flat(inner) => inner.mark_all(writes)
    :summary(inner) => inner.mark_all(writes)
    :ring(inner) => inner.mark_all(writes)
  }
}

pub fn Tracker.mark_packed(edit self, pages: Packed) {
  proved require pages.is_below(@word_count())
  claim every page: Page {
    @is_dirty(page) == ((old self).is_dirty(page) or pages.has(page))
  }

  claim @shape() == (old self).shape()

  claim if old self is :ring(before) and self is :ring(after) {
    after.entries() == before.entries() and every page: Page {
      after.has_spilled(page) == (before.has_spilled(page) or pages.has(page))
    }
  }

  match edit self {
    :flat(inner) => inner.mark_packed(pages)
    :summary(inner) => inner.mark_packed(pages)
    :ring(inner) => inner.mark_packed(pages)
  }
}

// Forgets all the dirty pages. It's told where their words are, and touches no others.
pub fn Tracker.clear(edit self, dirty_words: [u32]) {
  proved require bitmap.all_below(dirty_words, @word_count())
  proved require every page: Page {
    if @is_dirty(page) { dirty_words.has(page / 64) }
  }

  claim @is_clean() and @shape() == (old self).shape()

  match edit self {
    :flat(inner) => inner.clear(dirty_words)
    :summary(inner) => inner.clear(dirty_words)
    :ring(inner) => inner.clear(dirty_words)
  }
}

// Replaces what `pages` holds with the dirty pages. The caller keeps the list from pass to pass, so
// that a harvest needn't allocate its result.
pub fn Tracker.harvest_all(edit self, edit pages: List<Page>) {
  claim @is_clean()
  claim @shape() == (old self).shape()
  claim is_ascending(pages)
  claim every page: Page { pages.has(page) == (old self).is_dirty(page) }
  claim every page: Page {
    @is_dirty(page) == ((old self).is_dirty(page) and not pages.has(page))
  }

  match edit self {
    :flat(inner) => inner.harvest_all(edit pages)
    :summary(inner) => inner.harvest_all(edit pages)
    :ring(inner) => inner.harvest_all(edit pages)
  }
}

pub fn Tracker.harvest_all_packed(edit self) -> List<Packed> {
  claim is_ascending(listed(result))
  claim every page: Page { listed(result).has(page) == (old self).is_dirty(page) }
  claim @is_clean()
  claim every part in result { part.is_below(@word_count()) }
  claim @shape() == (old self).shape()

  match edit self {
    :flat(inner) => inner.harvest_all_packed()
    :summary(inner) => inner.harvest_all_packed()
    :ring(inner) => inner.harvest_all_packed()
  }
}

// Replaces what `pages` holds with the dirty pages that are asked for. The others stay dirty. With
// no request, it's a plain harvest.
pub inline fn Tracker.harvest(
  edit self,
  request: Request?,
  edit place: Page,
  edit pages: List<Page>,
) {
  proved require @can_serve(request, place)
  claim serves(old self, self, request, old place, place, pages)

  match request {
    none => @harvest_all(edit pages)
    some(:portion(portion)) => @harvest_portion(portion, edit pages)
    some(:next(circuit)) => @harvest_next(circuit, edit place, edit pages)
  }
}

pub inline fn Tracker.harvest_packed(
  edit self,
  request: Request?,
  edit place: Page,
) -> List<Packed> {
  proved require @can_serve(request, place)
  claim serves(old self, self, request, old place, place, listed(result))

  match request {
    none => @harvest_all_packed()
    some(:portion(portion)) => @harvest_portion_packed(portion)
    some(:next(circuit)) => @harvest_next_packed(circuit, edit place)
  }
}

pub spec fn Tracker.can_serve(self, request: Request?, place: Page) -> Bool {
  match request {
    none => true
    some(:portion(portion)) => portion.last < @word_count() * 64
    some(:next(circuit)) => place < circuit.page_count <= @word_count() * 64
  }
}

fn Tracker.harvest_portion(edit self, portion: Portion, edit pages: List<Page>) {
  proved require portion.last < @word_count() * 64
  claim gives_portion(old self, self, portion, pages)

  match edit self {
    :flat(inner) => packed.list_all(inner.harvest_portion_packed(portion), edit pages)
    :summary(inner) => packed.list_all(inner.harvest_portion_packed(portion), edit pages)
    :ring(inner) => inner.harvest_portion(portion, edit pages)
  }
}

fn Tracker.harvest_portion_packed(edit self, portion: Portion) -> List<Packed> {
  proved require portion.last < @word_count() * 64
  claim gives_portion(old self, self, portion, listed(result)) and result.size <= bitmap.max_words

  match edit self {
    :flat(inner) => inner.harvest_portion_packed(portion)
    :summary(inner) => inner.harvest_portion_packed(portion)
    :ring(inner) => inner.harvest_portion_packed(portion)
  }
}

// The pages come out sorted, so those from below the place are first.
fn Tracker.harvest_next(edit self, circuit: Circuit, edit place: Page, edit pages: List<Page>) {
  proved require place < circuit.page_count <= @word_count() * 64
  claim gives_part(old self, self, :next(circuit), old place, place, pages)

  // Only a ring's slots give a list directly. It mustn't be timed packing and unpacking that.
  if self is not :ring(inner) or inner.has_overflowed {
    return packed.list_all(@harvest_next_packed(circuit, edit place), edit pages)
  }

  var lower = List<Page>()
  @harvest_portion(circuit.upper(place), edit pages)
  spec between = self
  if circuit.lower(place, pages.size) is some(rest) { @harvest_portion(rest, edit lower) }
  proof goes_round(old self, between, self, circuit, place, lower, pages)
  place = circuit.place_after(place, lower.last() else pages.last())
  if lower.is_empty() { return }
  pages.extend(lower)
  pages.rotate_right(lower.size)
}

fn Tracker.harvest_next_packed(edit self, circuit: Circuit, edit place: Page) -> List<Packed> {
  proved require place < circuit.page_count <= @word_count() * 64
  claim gives_part(old self, self, :next(circuit), old place, place, listed(result))
  claim result.size <= 2 * bitmap.max_words

  upper = @harvest_portion_packed(circuit.upper(place))
  spec between = self
  rest = circuit.lower(place, packed.count_pages(upper)) else {
    proof goes_round(old self, between, self, circuit, place, [], listed(upper))
    place = circuit.place_after(place, packed.last_page(upper))
    return upper
  }

  var parts = @harvest_portion_packed(rest)
  proof goes_round(old self, between, self, circuit, place, listed(parts), listed(upper))
  proof packed.listed_join(parts, upper)
  place = circuit.place_after(place, packed.last_page(parts) else packed.last_page(upper))
  parts.append(upper)
  parts
}

// `pages` is just what was asked for of `before`'s dirty pages, and `after` has lost no other.
pub spec fn serves(
  before: Tracker,
  after: Tracker,
  request: Request?,
  place: Page,
  new_place: Page,
  pages: [Int],
) -> Bool {
  match request {
    none => gives_all(before, after, pages) and new_place == place
    some(partial) => gives_part(before, after, partial, place, new_place, pages)
  }
}

spec fn gives_all(before: Tracker, after: Tracker, pages: [Int]) -> Bool {
  is_ascending(pages)
    and (every page: Page { pages.has(page) == before.is_dirty(page) })
    and after.is_clean()
    and after.shape() == before.shape()
}

spec fn gives_part(
  before: Tracker,
  after: Tracker,
  request: Request,
  place: Page,
  new_place: Page,
  pages: [Int],
) -> Bool {
  is_ascending(pages)
    and pages.size <= request.limit()
    and (every page: Page {
      pages.has(page) == (before.is_dirty(page) and request.reaches(place, pages, page))
    })
    and request.moves(place, pages, new_place)
    and removes(before, after, pages)
}

// A portion doesn't depend on the place.
spec fn gives_portion(before: Tracker, after: Tracker, portion: Portion, pages: [Int]) -> Bool {
  gives_part(before, after, :portion(portion), 0, 0, pages)
}

spec fn removes(before: Tracker, after: Tracker, pages: [Int]) -> Bool {
  after.shape() == before.shape()
    and (every page: Page {
      after.is_dirty(page) == (before.is_dirty(page) and not pages.has(page))
    })
    and if before is :ring(old_ring) and after is :ring(new_ring) {
      ring.removes(old_ring, new_ring, pages)
    } else {
      true
    }
}

proof fn goes_round(
  before: Tracker,
  between: Tracker,
  after: Tracker,
  circuit: Circuit,
  place: Page,
  lower: [Int],
  upper: [Int],
) {
  require place < circuit.page_count, every page in lower + upper { 0 <= page < bitmap.max_pages }
  require gives_portion(before, between, circuit.upper(place), upper)
  require if circuit.lower(place, upper.size) is some(rest) {
    gives_portion(between, after, rest, lower)
  } else {
    identical(after, between) and lower.is_empty()
  }

  spec last = (lower.last() else upper.last()).map(page => Page(page))
  claim gives_part(
    before,
    after,
    :next(circuit),
    place,
    circuit.place_after(place, last),
    lower + upper,
  )

  portions.joins_halves(circuit, place, lower, upper)
  if circuit.lower(place, upper.size) is not none
      and before is :ring(a)
      and between is :ring(b)
      and after is :ring(c) {
    ring.removes_both(a, b, c, lower, upper)
  }
}

// A harvest returns the right answer for the writes that the tracker had, and moves to the right
// place.
pub proof fn gives_answer(
  before: Tracker,
  after: Tracker,
  writes: [Page],
  request: Request?,
  place: Page,
  new_place: Page,
  pages: [Int],
) {
  require every page: Page { before.is_dirty(page) == writes.has(page) }
  require serves(before, after, request, place, new_place, pages)
  require every page in pages { 0 <= page < bitmap.max_pages }
  require if request is some(:next(circuit)) {
    every page in writes { page < circuit.page_count }
  }

  claim pages == history.taken_by(writes, request, place)
  claim new_place == history.moved_by(writes, request, place)

  match request {
    none => history.only_one_harvest(pages, writes)
    some(partial) => history.only_one_answer(pages, writes, partial, place, new_place)
  }
}

// It also leaves the tracker with just the other writes.
pub proof fn after_harvest(
  before: Tracker,
  after: Tracker,
  backlog: Backlog,
  request: Request?,
  place: Page,
  new_place: Page,
  pages: [Page],
) {
  require before.holds(backlog), serves(before, after, request, place, new_place, pages)
  require if request is some(:next(circuit)) {
    every page in backlog.writes { page < circuit.page_count }
  }

  claim pages == history.taken_by(backlog.writes, request, place)
  claim new_place == history.moved_by(backlog.writes, request, place)
  claim after.holds(backlog.with_harvest(request, place))

  gives_answer(before, after, backlog.writes, request, place, new_place, pages)
  if request is some(partial) and before is :ring(old_ring) and after is :ring(new_ring) {
    ring.after_request(old_ring, new_ring, backlog, partial, place, pages)
  }
}
