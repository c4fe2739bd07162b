// The trackers and lists that the timed harvests use. A harvest leaves its tracker clean, so they
// are used again, as a snapshot tool's would be.
import ./bitmap { Page, PageCount }
import ./recorder { Pass }
import ./ring { SlotCount }
import ./tracker { Kind, Tracker }

// Short calls are timed in batches that are all set up first, so each needs a station of its own.
// A station only makes the kinds of tracker that it's asked for.
type Station { trackers: [Tracker?; 3] = [none; 3], pages: List<Page> = [] }

pub type Stations {
  page_count: PageCount,
  ring_slots: SlotCount,
  all: List<Station> = [],
  prepared: Size = 0,   // how many this batch has set up
  harvested: Size = 0,  // and how many of those it has finished with
}

pub fn Stations.new(page_count: PageCount, ring_slots: SlotCount) -> Stations {
  Stations { page_count, ring_slots }
}

// A harvest that's ready to be timed.
pub type Ticket { station: Size, kind: Kind }

pub fn Stations.prepare(edit self, kind: Kind, pass: Pass) -> Ticket {
  if @harvested == @prepared { (@prepared, @harvested) = (0, 0) }
  if @prepared == @all.size { @all.push(Station {}) }

  // The system doesn't map a large block of zeros until it's written. A harvest mustn't be timed
  // waiting for that, or reading one shared page of zeros. So the list is filled with ones, and a
  // flat tracker, which reads words that were never marked, is a copy and not a new one.
  edit station = @all[@prepared]
  if station.trackers[Int(kind)] is none {
    blank = Tracker(kind, @page_count, @ring_slots)
    station.trackers[Int(kind)] = if kind is :flat { copy blank } else { blank }
  }

  // There's room for the result, so the harvest never grows the list.
  station.pages.grow_to(pass.dirty_count, 1)

  edit tracker = station.trackers[Int(kind)] else panic("the tracker has just been made")
  pass.mark(edit tracker)
  @prepared += 1
  Ticket { station: @prepared - 1, kind }
}

// Returns the number of pages.
pub fn Stations.harvest(edit self, ticket: Ticket) -> Size {
  edit station = @all[ticket.station]
  edit tracker = station.trackers[Int(ticket.kind)] else panic("its ticket made the tracker")
  tracker.harvest(edit station.pages)
  @harvested += 1
  station.pages.size
}
