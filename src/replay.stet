// Runs a trace through one tracker as it's read. Nothing may be printed until the whole trace is
// known to be good, so the harvests are kept, packed, until then.
import parallel
import cpu/simd512
import ./bitmap { Page, PageCount }
import ./decimal
import ./ring { SlotCount }
import ./traces { Listener }
import ./tracker { Kind, Tracker }
import ./unpack

// The words of all the harvests are in one pair of lists, so that a short pass costs little.
pub type Replay {
  tracker: Tracker,
  indexes: List<u32> = [],
  words: List<u64> = [],
  harvest_ends: List<Size> = [],
}

pub fn Replay.new(kind: Kind, page_count: PageCount, ring_slots: SlotCount) -> Replay {
  Replay { tracker: Tracker(kind, page_count, ring_slots) }
}

pub Replay is Listener {
  fn add_writes(edit self, writes: [Page]) { @tracker.mark_all(writes) }

  fn end_pass(edit self) {
    for part in @tracker.harvest_packed() {
      @indexes.extend(part.indexes)
      @words.extend(part.words)
    }

    @harvest_ends.push(@words.size)
  }
}

// The words are cut into pieces, which all the cores turn into text. A batch of them fits in the
// cores' caches.
const piece_words = 256
const pieces_in_batch = 48

// Writes a line for each harvest.
pub fn Replay.write<E>(self, add: fn([u8]) fails E) fails E {
  // The last piece may have no words, and only the ends of harvests.
  piece_count = @words.size / piece_words + 1
  for first in 0..piece_count by pieces_in_batch {
    count = min(piece_count - first, pieces_in_batch)
    for text in parallel.filled_by(count, piece => @text((first + piece) * piece_words)) {
      add(text)
    }
  }
}

// The text of the piece that begins at word `from`, with the ends of the lines before its words.
simd fn Replay.text(self, from: Size) -> List<u8> {
  simd512.enable()
  to = min(from + piece_words, @words.size)
  var pages = List.filled(@words[from..to].sum(word => word.count_ones()), Page(0))
  unpack.fill(@indexes[from..to], @words[from..to], edit pages)

  var text = List<u8>(), at = from, printed: Size = 0
  var harvest = @harvest_ends.partition_point(end => end < from)
  while harvest < @harvest_ends.size {
    end = min(@harvest_ends[harvest], to)
    count = @words[at..end].sum(word => word.count_ones())
    if count > 0 {
      start = if harvest == 0 { 0 } else { @harvest_ends[harvest - 1] }
      if @words[start..at].any(word => word != 0) { text.push(' ') }
      decimal.append(edit text, pages[printed..printed + count], ' ')
    }

    if @harvest_ends[harvest] >= from + piece_words { break }
    text.push('\n')
    (at, printed) = (end, printed + count)
    harvest += 1
  }

  text
}
