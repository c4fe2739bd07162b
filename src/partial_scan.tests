import random
import ./bitmap { plain_scan }
import ./helpers { summary_of }

fn check_both_scans(words: [u64], portion: Portion) {
  expected = plain_scan(words)
    .filter(page => portion.first <= page <= portion.last)
    .first_items(portion.limit)
  var left = copy words
  for page in expected { left[page / 64] ^= u64(1) << Int(page % 64) }

  var flat = copy words, pages = List<Page>()
  packed.list_all(flat_harvest_portion_packed(edit flat, portion), edit pages)
  expect pages == expected and flat == left

  var summarized = copy words, summary = summary_of(words)
  var dirty_groups: Size = summary.count(mask => mask != 0)
  parts = summary_harvest_portion_packed(edit summarized, edit summary, edit dirty_groups, portion)
  packed.list_all(parts, edit pages)
  expect pages == expected and summarized == left and summary == summary_of(left)
  expect dirty_groups == summary.count(mask => mask != 0)
}

test "both partial scans take just the portion, for any range, limit and density" (seed: Int) {
  var rng = random.new(seed), words = List.filled(192, u64(0))
  for _ in 0..1 << rng.below(15) { bitmap.set(edit words, Page(rng.below(12_288))) }
  (a, b) = (Page(rng.below(12_288)), Page(rng.below(12_288)))
  limit = 1 + rng.below(1 << rng.below(15))
  check_both_scans(words, Portion { first: min(a, b), last: max(a, b), limit })
}

test "both partial scans stop exactly at the ends of words and groups, in a full memory" {
  first = each(0, 63, 64, 4095, 4096)
  last = first + each(0, 1, 63, 64, 4095)
  limit = each(1, 64, 65, bitmap.max_pages)
  check_both_scans(List.filled(128, ~u64(0)), Portion {
    first: Page(first),
    last: Page(last),
    limit,
  })
}

test "a large harvest comes in several parts" {
  set_time_limit(120s)
  var words = List.filled(scan.part_words + 256, u64(0b101))
  portion = Portion { first: 1, last: Page(words.size * 64 - 1), limit: 2 * words.size - 100 }
  check_both_scans(words, portion)
  expect flat_harvest_portion_packed(edit words, portion).size == 2
}
