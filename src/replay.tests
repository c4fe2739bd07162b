// Gives each pass's writes in two pieces.
fn printed(kind: Kind, page_count: PageCount, passes: [List<Page>]) -> List<u8> {
  var replay = Replay(kind, page_count, 4), text = List<u8>()
  for writes in passes {
    replay.add_writes(writes[..writes.size / 2])
    replay.add_writes(writes[writes.size / 2..])
    replay.end_pass()
  }

  replay.write(bytes => text.extend(bytes))
  text
}

fn plain_text(passes: [List<Page>]) -> List<u8> {
  lines =
    passes.map(writes => Set.of(writes).keys().sorted().map(page => "{page}").join(" ") + "\n")
  lines.join("").into_bytes()
}

test "each pass prints its sorted pages" (kind: Kind, numbers: List<List<u16>>) {
  passes = numbers.map(writes => writes.map(write => Page(write)))
  expect printed(kind, 1 << 16, passes) == plain_text(passes)
}

test "a harvest of several pieces is still one line" {
  size = each(piece_pages, piece_pages + 1, 2 * piece_pages)
  passes = [List.filled_by(size, index => Page(2 * index)), [], [5]]
  expect printed(:summary, 1 << 16, passes) == plain_text(passes)
}

test "more passes than are turned into text at once" {
  passes = List.filled_by(2 * pieces_at_once + 1, pass => List.filled(1, Page(pass)))
  expect printed(:ring, 1000, passes) == plain_text(passes)
}
