import random
import ./helpers { summary_of }

fn check_both_scans(words: [u64]) {
  expected = plain_scan(words)
  var flat = copy words, pages: List<Page> = [7]
  flat_harvest_all(edit flat, edit pages)
  expect pages == expected and flat.all(word => word == 0)

  var summarized = copy words, summary = summary_of(words)
  pages = [7]
  summary_harvest_all(edit summarized, edit summary, edit pages)
  expect pages == expected and (summarized + summary).all(word => word == 0)
}

// Sets `count` runs of pages, each up to `longest` long.
fn with_runs(word_count: Size, count: Size, longest: Size, seed: Int) -> List<u64> {
  var rng = random.new(seed), words = List.filled(word_count, u64(0))
  for _ in 0..count {
    start = rng.below(word_count * 64)
    for page in start..min(start + 1 + rng.below(longest), word_count * 64) {
      bitmap.set(edit words, Page(page))
    }
  }

  words
}

test "both scans match the plain scan on small bitmaps, with scattered pages or runs" (
  count: u8,
  has_runs: Bool,
  seed: Int,
) {
  check_both_scans(with_runs(128, Int(count) * 3, if has_runs { 200 } else { 1 }, seed))
}

test "both scans match the plain scan where the summary is a few words over a whole group" {
  check_both_scans(with_runs(64 * 67, each(0, 3, 2000), 1, 1))
}

test "both scans match the plain scan on many cores, where the last part is short" {
  set_time_limit(120s)
  (count, longest) = each((50, 512), (60_000, 1), (300_000, 1))
  check_both_scans(with_runs(min_shared_words + 64, count, longest, 1))
}
