// Runs a trace through one tracker as it's read. Nothing may be printed until the whole trace is
// known to be good, so the harvests are kept, packed, until then.
import parallel
import cpu/simd512
import ./bitmap { Page, PageCount }
import ./decimal
import ./packed { Packed }
import ./ring { SlotCount }
import ./traces { Listener }
import ./tracker { Kind, Tracker }
import ./unpack

pub type Replay { tracker: Tracker, harvests: List<List<Packed>> = [] }

pub fn Replay.new(kind: Kind, page_count: PageCount, ring_slots: SlotCount) -> Replay {
  Replay { tracker: Tracker(kind, page_count, ring_slots) }
}

pub Replay is Listener {
  fn add_writes(edit self, writes: [Page]) { @tracker.mark_all(writes) }
  fn end_pass(edit self) { @harvests.push(@tracker.harvest_packed()) }
}

// The harvests are cut into pieces, which all the cores turn into text. A batch of them fits in the
// cores' caches.
const piece_words = 256
const pieces_in_batch = 32

type Piece = words(indexes: [u32], words: [u64]) | line_end

// Writes a line for each harvest.
pub fn Replay.write<E>(self, add: fn([u8]) fails E) fails E {
  var batch = List<Piece>(), is_line_empty = true
  for pass, parts in @harvests {
    for part in parts {
      for start in 0..part.words.size by piece_words {
        end = min(start + piece_words, part.words.size)
        batch.push(:words(part.indexes[start..end], part.words[start..end]))
      }
    }

    batch.push(:line_end)
    if batch.size >= pieces_in_batch or pass == @harvests.size - 1 {
      for pieces in batch.chunks(2 * pieces_in_batch) {
        write_pieces(pieces, edit is_line_empty, add)
      }

      batch.clear()
    }
  }
}

fn write_pieces<E>(pieces: [Piece], edit is_line_empty: Bool, add: fn([u8]) fails E) fails E {
  for text in parallel.map(pieces, piece => piece.text()) {
    if text.is_empty() { continue }
    add(if is_line_empty { text.strip_prefix(" ") else text } else { text })
    is_line_empty = text == "\n"
  }
}

// There's a space before each page.
simd fn Piece.text(self) -> List<u8> {
  simd512.enable()
  :words(indexes, words) = self else return ['\n']
  var pages = List.filled(words.sum(word => word.count_ones()), Page(0))
  unpack.fill(indexes, words, edit pages)
  decimal.text(pages, ' ')
}
