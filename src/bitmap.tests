test "a bitmap is a whole number of groups" {
  expect [1, 4096, 4097].map(page_count => new(page_count).size) == [64, 64, 128]
}

test "the lowest bit of the first word is page 0" {
  expect plain_scan([]) == []
  expect plain_scan([0b101, 0, 1 << 63]) == [0, 2, 191]
}

test "the plain scan finds each bit that was set, once and in order" {
  var words = new(8192)
  for page in [8191, 64, 0, 63, 4096, 64, 4095] { set(edit words, Page(page)) }
  expect plain_scan(words) == [0, 63, 64, 4095, 4096, 8191]
}
