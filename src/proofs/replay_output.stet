part of replay_output

proof fn keeps_harvests(before: ReplayOutput, after: ReplayOutput) {
  require before.indexes.is_prefix_of(after.indexes), before.words.is_prefix_of(after.words)
  require after.ends == before.ends + [after.words.size]
  claim after.all() == before.all() + [after.pages(before.words.size, after.words.size)]
}

// The lines before `harvest`, and as much of its own as is before word `end`.
spec fn ReplayOutput.text_up_to(self, harvest: Int, end: Int) -> [u8] {
  opaque

  require 0 <= harvest <= @ends.size

  if harvest == @ends.size { return lines(@all()) }
  lines(@all()[..harvest]) + joined(@pages(@start(harvest), end), ' ')
}

// The text of all the pieces before word `end`.
spec fn ReplayOutput.text_before(self, end: Int) -> [u8] {
  opaque
  @text_up_to(@ends.find_where(each => each >= end) else @ends.size, end)
}

proof fn is_open_at(all: ReplayOutput, harvest: Int, end: Int) {
  require 0 <= harvest <= all.ends.size
  require harvest == 0 or all.ends[harvest - 1] < end,
    harvest == all.ends.size or all.ends[harvest] >= end
  claim all.text_before(end) == all.text_up_to(harvest, end)
  claim harvest < all.ends.size
    or every other: Int { all.text_up_to(harvest, other) == all.text_before(end) }
}

proof fn text_at_both_ends(all: ReplayOutput, end: Int) {
  require end > all.words.size
  claim all.text_before(0) == [] and all.text_before(end) == lines(all.all())
}

proof fn pages_join(all: ReplayOutput, from: Int, middle: Int, to: Int) {
  require 0 <= from <= middle <= to <= all.words.size
  claim all.pages(from, to) == all.pages(from, middle) + all.pages(middle, to)

  bits.unpacked_join(
    all.indexes[from..middle],
    all.words[from..middle],
    all.indexes[middle..to],
    all.words[middle..to],
  )
}

proof fn has_any_bit(words: [u64]) {
  claim bit_count(words) >= 0 and (bit_count(words) > 0) == words.any(word => word != 0)

  if words.last() is some(last) { has_any_bit(words[..words.size - 1]) }
}

proof fn joins_two(a: [Int], b: [Int]) {
  claim joined(a + b, ' ')
    == joined(a, ' ') + (if a.size > 0 and b.size > 0 { [' '] } else { [] }) + joined(b, ' ')

  if a.size > 0 and b.size > 0 {
    decimal.joins_more(a, b[..1], ' ')
    decimal.joins_more(a + b[..1], b[1..], ' ')
    decimal.joins_more(b[..1], b[1..], ' ')
    prove b[..1] + b[1..] == b and a + b[..1] + b[1..] == a + b
  }
}

proof fn prints_more(all: ReplayOutput, harvest: Int, at: Int, end: Int) {
  require 0 <= harvest < all.ends.size, all.start(harvest) <= at <= end <= all.words.size

  spec more = all.pages(at, end)
  spec has_space = more.size > 0 and all.words[all.start(harvest)..at].any(word => word != 0)
  claim all.text_up_to(harvest, end)
    == all.text_up_to(harvest, at) + (if has_space { [' '] } else { [] }) + joined(more, ' ')

  pages_join(all, all.start(harvest), at, end)
  has_any_bit(all.words[all.start(harvest)..at])
  joins_two(all.pages(all.start(harvest), at), more)
}

proof fn ends_line(all: ReplayOutput, harvest: Int) {
  require 0 <= harvest < all.ends.size
  claim all.text_up_to(harvest + 1, all.ends[harvest])
    == all.text_up_to(harvest, all.ends[harvest]) + ['\n']

  prove lines(all.all()[..harvest + 1])
    == lines(all.all()[..harvest]) + joined(all.all()[harvest], ' ') + ['\n']
  prove all.pages(all.ends[harvest], all.ends[harvest]) == []
}
