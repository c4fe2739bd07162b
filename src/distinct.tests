import random

fn check(entries: [Page]) {
  var expected = entries.sorted(), scratch = copy entries, pages: List<Page> = [7, 7]
  expected.dedup()
  sort_into(edit scratch, edit pages)
  expect pages == expected
}

test "any entries come out sorted and distinct, with few repeats or many" (entries: List<Page>) {
  check(entries)
  check(entries.map(page => page % 16))
}

test "every pattern of repeats in a row of eight is removed" {
  for is_new in 0..256 {
    var entries: List<Page> = [0]
    for k in 0..19 { entries.push(entries[k] + Page((is_new >> (k % 8)) & 1)) }
    check(entries)
  }
}

test "a portion has the lowest distinct entries in its range, with few repeats or many" (
  seed: Int,
) {
  var rng = random.new(seed), pages: List<Page> = [77]
  spread = 2 << rng.below(14)
  entries = List.filled_by(rng.below(3000), _ => Page(rng.below(spread)))
  (a, b) = (Page(rng.below(spread)), Page(rng.below(spread)))
  portion = Portion { first: min(a, b), last: max(a, b), limit: 1 + rng.below(1 << rng.below(11)) }
  select_into(entries, portion, edit pages)

  in_range = Set.of(entries).keys().sorted().filter(page => portion.first <= page <= portion.last)
  expect pages == in_range.first_items(portion.limit)
}
