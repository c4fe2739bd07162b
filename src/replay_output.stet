// What `replay` prints. It keeps each harvest as packed words until the trace has ended, and then
// turns them into text.
part proofs/replay_output

import parallel
import cpu/simd512
import ./bitmap { Page, max_words }
import ./bits { bit_count, unpacked }
import ./decimal { joined }
import ./packed { Packed, listed }
import ./unpack

// The words of all the harvests are in one pair of lists, so that a short pass costs little.
pub type ReplayOutput { indexes: List<u32> = [], words: List<u64> = [], ends: List<Size> = [] }
  where indexes.size == words.size
  claim every index in @indexes { index < max_words }
  claim every later in 0..@ends.size {
    every at in 0..later + 1 { @ends[at] <= @ends[later] <= @words.size }
  }
  claim (@ends.last() else 0) == @words.size

// Where a harvest's words begin.
spec fn ReplayOutput.start(self, harvest: Int) -> Int {
  require 0 <= harvest <= @ends.size

  if harvest == 0 { 0 } else { @ends[harvest - 1] }
}

spec fn ReplayOutput.pages(self, from: Int, to: Int) -> [Int] {
  if 0 <= from <= to <= @words.size { unpacked(@indexes[from..to], @words[from..to]) } else { [] }
}

// The pages of each harvest.
pub spec fn ReplayOutput.all(self) -> [[Int]] {
  range_list(0, @ends.size).map(harvest => @pages(@start(harvest), @ends[harvest]))
}

pub fn ReplayOutput.new() -> ReplayOutput {
  claim result.all() == []

  ReplayOutput {}
}

// Adds one harvest.
pub fn ReplayOutput.push(edit self, parts: [Packed]) {
  claim @all() == (old self).all() + [listed(parts)]

  spec start = @words.size
  for done, part in parts {
    invariant unpacked(@indexes[start..], @words[start..]) == listed(parts[..done])

    proof bits.unpacked_join(@indexes[start..], @words[start..], part.indexes, part.words)
    prove (@words + part.words)[start..] == @words[start..] + part.words
    @indexes.extend(part.indexes)
    @words.extend(part.words)
  }

  @ends.push(@words.size)
  proof keeps_harvests(old self, self)
}

// The words are cut into pieces, which all the cores turn into text. A batch of them fits in the
// cores' caches.
pub const piece_words = 256
pub const pieces_in_batch = 48

// A line for each harvest, with spaces between its pages.
pub spec fn lines(harvests: [[Int]]) -> [u8] {
  harvests.flat_map(pages => joined(pages, ' ') + ['\n'])
}

// Returns the whole text, which only claims can read. That `add` is given it is only tested.
pub fn ReplayOutput.write<E>(self, add: fn([u8]) fails E) -> ProofOnly<List<u8>> fails E {
  claim if succeeds { result == lines(@all()) }

  // The last piece may have no words, and only the ends of harvests.
  piece_count = @words.size / piece_words + 1
  proof text_at_both_ends(self, piece_count * piece_words)
  spec var written: [u8] = []
  for first in 0..piece_count by pieces_in_batch {
    invariant written == @text_before(min(first, piece_count) * piece_words)

    count = min(piece_count - first, pieces_in_batch)
    texts = parallel.filled_by(count, piece => @text((first + piece) * piece_words))
    for piece, text in texts {
      invariant written == @text_before((first + piece) * piece_words)

      add(text)
      spec written += text
    }
  }

  proof_only(written)
}

// The text of the piece that begins at word `from`, with the ends of the lines before its words.
simd fn ReplayOutput.text(self, from: Size) -> List<u8> {
  require from <= @words.size
  claim @text_before(from) + result == @text_before(from + piece_words)
  claim never panics
  claim terminates

  simd512.enable()
  to = min(from + piece_words, @words.size)
  proof sum_bounds(@words[from..to], word => word.count_ones(), 0, 64)
  var pages = List.filled(@words[from..to].sum(word => word.count_ones()), Page(0))
  unpack.fill(@indexes[from..to], @words[from..to], edit pages)

  var text = List<u8>(), at = from, printed: Size = 0
  var harvest = @ends.partition_point(end => end < from)
  proof is_open_at(self, harvest, from)
  while harvest < @ends.size {
    invariant 0 <= harvest <= @ends.size and from <= at <= to
    invariant harvest == @ends.size or @start(harvest) <= at <= @ends[harvest]
    invariant harvest == 0 or @ends[harvest - 1] < from + piece_words
    invariant printed == @pages(from, at).size
    invariant @text_before(from) + text == @text_up_to(harvest, at)

    end = min(@ends[harvest], to)
    proof pages_join(self, from, at, end)
    proof pages_join(self, from, end, to)
    proof prints_more(self, harvest, at, end)
    count = @words[at..end].sum(word => word.count_ones())
    if count > 0 {
      start = if harvest == 0 { 0 } else { @ends[harvest - 1] }
      if @words[start..at].any(word => word != 0) { text.push(' ') }
      prove pages[printed..printed + count] == @pages(at, end)
      decimal.append(edit text, pages[printed..printed + count], ' ')
    }

    prove @text_before(from) + text == @text_up_to(harvest, end)
    if @ends[harvest] >= from + piece_words { break }
    proof ends_line(self, harvest)
    text.push('\n')
    (at, printed) = (end, printed + count)
    harvest += 1
  }

  proof is_open_at(self, harvest, from + piece_words)
  text
}
