// The slow model of every form of harvest, which keeps a set of pages and no bitmap, and random
// traces to try it on. It states the rules a second time on purpose, so keep it apart from the
// code.
import sim
import ./bitmap { Page, PageCount, max_pages }
import ./listeners { Listener }
import ./portions { Circuit, Portion, Request }
import ./sweep { Sweep }

// A plain harvest has no request.
pub data Step { writes: List<Page> = [], request: Request? = none }

// A whole trace, with any harvests.
pub data Script { page_count: PageCount, steps: List<Step> }

pub fn Script.of(generated: Sweep) -> Script {
  Script {
    page_count: generated.page_count,
    steps: generated.passes.map(writes => Step { writes }),
  }
}

pub fn tell<L: Listener>(steps: [Step], edit listener: L) {
  for step in steps {
    listener.add_writes(step.writes)
    listener.end_pass(step.request)
  }
}

// The pages that each harvest returns.
pub fn harvests(steps: [Step]) -> List<List<Page>> {
  var dirty = Set<Page>(), place: Page = 0
  steps.map(step => {
    dirty.extend(step.writes)
    var pages = dirty.keys().sorted()
    match step.request {
      some(:portion(portion)) => {
        pages.retain(page => portion.first <= page and page <= portion.last)
        pages.truncate(portion.limit)
      }
      some(:next(circuit)) =>
        pages = go_round(dirty, circuit.page_count, circuit.limit, edit place).sorted()
      none => {}
    }

    for page in pages { _ = dirty.swap_remove(page) }
    pages
  })
}

// The pages that `harvest next` takes, in the order that it comes to them.
pub fn go_round(
  dirty: Set<Page>,
  page_count: PageCount,
  limit: PageCount,
  edit place: Page,
) -> List<Page> {
  var pages = dirty.keys().sorted_by(page => (Int(page) - place).floor_mod(page_count))
  pages.truncate(limit)
  if pages.last() is some(last) { place = Page((Int(last) + 1) % page_count) }
  pages
}

// Pages are often drawn from only a few, so that they're written again, and lie at a range's ends.
pub fn some_steps(page_count: PageCount) -> List<Step> {
  few = List.filled_by(6, _ => Page(Sim.below(page_count)))
  List.filled_by(Sim.below(24), _ => {
    writes = List.filled_by(sim.one_of([0, 0, 1, 2, 5, 40]), _ => some_page(few, page_count))
    (a, b) = (some_page(few, page_count), some_page(few, page_count))
    limit = sim.one_of([1, 2, 7, max_pages])
    request: Request? = match Sim.below(8) {
      0 => none
      1 | 2 => Request.portion(Portion { first: 0, last: Page(page_count - 1), limit })
      3 | 4 => Request.portion(Portion { first: min(a, b), last: max(a, b), limit })
      else => Request.next(Circuit { page_count, limit })
    }

    Step { writes, request }
  })
}

fn some_page(few: [Page], page_count: PageCount) -> Page {
  if Sim.below(3) == 0 { Page(Sim.below(page_count)) } else { sim.one_of(few) }
}
