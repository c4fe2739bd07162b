// Runs a trace through one tracker as it's read. Nothing may be printed until the whole trace is
// known to be good, so the harvests are kept, packed, until then.
import parallel
import ./bitmap { Page, PageCount }
import ./decimal
import ./packed { Packed }
import ./ring { SlotCount }
import ./traces { Listener }
import ./tracker { Kind, Tracker }

// A long harvest is cut into pieces, so that all cores can pack it and turn it into text.
const piece_pages = 1 << 14
const pieces_at_once = 64

type Piece { pages: Packed, starts_line: Bool, ends_line: Bool }

pub type Replay { tracker: Tracker, pages: List<Page> = [], pieces: List<Piece> = [] }

pub fn Replay.new(kind: Kind, page_count: PageCount, ring_slots: SlotCount) -> Replay {
  Replay { tracker: Tracker(kind, page_count, ring_slots) }
}

pub Replay is Listener {
  fn add_writes(edit self, writes: [Page]) { @tracker.mark_all(writes) }

  fn end_pass(edit self) {
    @tracker.harvest(edit @pages)
    count = max(@pages.size.ceil_div(piece_pages), 1)
    @pieces.append(parallel.filled_by(count, index => Piece {
      pages: Packed.of(@pages.chunk_up_to(index, piece_pages)),
      starts_line: index == 0,
      ends_line: index == count - 1,
    }))
  }
}

// Writes a line for each harvest.
pub fn Replay.write<E>(self, add: fn([u8]) fails E) fails E {
  for batch in @pieces.chunks(pieces_at_once) {
    for index, text in parallel.map(batch, piece => decimal.text(piece.pages.pages(), ' ')) {
      add(if batch[index].starts_line { text.strip_prefix(" ") else text } else { text })
      if batch[index].ends_line { add("\n") }
    }
  }
}
