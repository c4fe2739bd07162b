test "the densities go from a handful of pages to most of memory" {
  expect dirty_counts(100) == [4, 8, 16, 32, 64, 90]
  expect dirty_counts(1) == [1]
  expect dirty_counts(bitmap.max_pages).last() == 3_865_470_567
}

test "sparse densities get many passes, and dense ones get at least one" {
  expect [4, 2048, 4096, 65_536, 1 << 30].map(count => pass_count(count)) == [32, 32, 16, 1, 1]
}

test "a pass dirties exactly the number of pages asked for, with repeats" (seed: Int) {
  var rng = random.new(seed)
  writes = random_pass(edit rng, 50, 40)
  expect writes.size == 50 and Set.of(writes).size == 40
  expect writes.all(page => page < 50)
}

test "the seed decides the trace" {
  expect generate(20, 1) == generate(20, 1)
  expect generate(20, 1) != generate(20, 2)
}
