// The trackers and lists that the timed harvests use. A harvest leaves its tracker clean, so they
// are used again, as a snapshot tool's would be.
import ./bitmap { Page, PageCount }
import ./recorder { Pass }
import ./ring { SlotCount }
import ./tracker { Kind, Tracker, shape_for }

// Short calls are timed in batches that are all set up first, so each needs a station of its own.
// A station only makes the kinds of tracker that it's asked for.
type Station {
  trackers: [Tracker?; 3] = [none; 3],
  is_set_up: [Bool; 3] = [false; 3],
  pages: List<Page> = [],
}

// Each tracker is of the right kind and size, and is clean unless it's waiting for its harvest.
spec fn Station.is_sound(self, page_count: Int, ring_slots: Int) -> Bool {
  every kind: Kind {
    if @trackers[Int(kind)] is some(tracker) {
      tracker.shape() == shape_for(kind, page_count, ring_slots)
        and (@is_set_up[Int(kind)] or tracker.is_clean())
    }
  }
}

pub type Stations {
  page_count: PageCount,
  ring_slots: SlotCount,
  all: List<Station> = [],
  prepared: Size = 0,   // how many this batch has set up
  harvested: Size = 0,  // and how many of those it has finished with
}
  claim @prepared <= @all.size
  claim every station in @all { station.is_sound(@page_count, @ring_slots) }

pub fn Stations.new(page_count: PageCount, ring_slots: SlotCount) -> Stations {
  Stations { page_count, ring_slots }
}

// A harvest that's ready to be timed.
pub type Ticket { station: Size, kind: Kind }

// The tracker that a ticket's harvest will empty.
spec fn Stations.tracker(self, ticket: Ticket) -> Tracker? {
  if ticket.station < @all.size { @all[ticket.station].trackers[Int(ticket.kind)] } else { none }
}

pub fn Stations.prepare(edit self, kind: Kind, pass: Pass) -> Ticket {
  claim @tracker(result) is some(tracker)
    and tracker.holds(pass.backlog())
    and tracker.shape() == shape_for(kind, pass.page_count, pass.ring_slots)
  claim every other: Ticket {
    other == result or @tracker(other) == (old self).tracker(other)
  }

  // The timer makes these calls, so no proof sees them.
  if (pass.page_count, pass.ring_slots) != (@page_count, @ring_slots) {
    panic("the pass was recorded for other trackers")
  }

  if pass.continues {
    panic("a plain harvest's pass is recorded with its leftovers")
  }

  if @harvested == @prepared { (@prepared, @harvested) = (0, 0) }
  if @prepared == @all.size { @all.push(Station {}) }

  edit station = @all[@prepared]
  if replace(edit station.is_set_up[Int(kind)], true) { panic("the station is still in use") }
  if station.trackers[Int(kind)] is none {
    station.trackers[Int(kind)] = Tracker.mapped(kind, @page_count, @ring_slots)
  }

  // There's room for the result. Only a ring needs more, for its repeats, and the list keeps that.
  // It's filled with ones, so that its memory is mapped too.
  station.pages.grow_to(pass.dirty_count, 1)

  edit tracker = station.trackers[Int(kind)] else never
  pass.mark(edit tracker)
  @prepared += 1
  Ticket { station: @prepared - 1, kind }
}

// Returns the number of pages.
pub fn Stations.harvest(edit self, ticket: Ticket) -> Size {
  claim (old self).tracker(ticket) is some(tracker)
    and result == @all[ticket.station].pages.size
    and every page: Page {
      @all[ticket.station].pages.has(page) == tracker.is_dirty(page)
    }

  claim every other: Ticket {
    other == ticket or @tracker(other) == (old self).tracker(other)
  }

  edit station = @all.get(ticket.station) else panic("its ticket made the station")
  edit tracker = station.trackers[Int(ticket.kind)] else panic("its ticket made the tracker")
  tracker.harvest(edit station.pages)
  station.is_set_up[Int(ticket.kind)] = false
  @harvested += 1
  station.pages.size
}
