import ./replay_output { piece_words, pieces_in_batch }
import ./model

// Gives each pass's writes in two pieces.
fn printed(kind: Kind, page_count: PageCount, passes: [List<Page>]) -> List<u8> {
  var replay = Replay(kind, page_count, 4), text = List<u8>()
  for writes in passes {
    replay.add_writes(writes[..writes.size / 2])
    replay.add_writes(writes[writes.size / 2..])
    replay.end_pass(none)
  }

  _ = replay.write(bytes => text.extend(bytes))
  text
}

fn plain_text(passes: [List<Page>]) -> List<u8> {
  lines =
    passes.map(writes => Set.of(writes).keys().sorted().map(page => "{page}").join(" ") + "\n")
  lines.join("").into_bytes()
}

test "each pass prints its sorted pages" (kind: Kind, numbers: List<List<u16>>) {
  passes = numbers.map(writes => writes.map(write => Page(write)))
  expect printed(kind, 1 << 16, passes) == plain_text(passes)
}

test "a harvest of several pieces is still one line" {
  size = each(piece_words, piece_words + 1, 3 * pieces_in_batch * piece_words)
  passes = [List.filled_by(size, index => Page(64 * index)), [], [5]]
  expect printed(each(Kind.all), 1 << 22, passes) == plain_text(passes)
}

test "a line whose first piece has no pages doesn't begin with a space" {
  passes = [List.filled_by(4096 - piece_words, index => Page(64 * (piece_words + index)))]
  expect printed(each(Kind.all), 4096 * 64, passes) == plain_text(passes)
}

test "each harvest gets its line wherever in a piece it ends, even an empty one" {
  size = each(0, 1, 3, piece_words)
  passes = List.filled_by(600, pass => {
    List.filled_by(
      if (pass % 3 == 1 and pass < 40) or size < 4 { size } else { 0 },
      index => Page(64 * index),
    )
  })

  expect printed(:ring, 1 << 14, passes) == plain_text(passes)
}

test "partial harvests print what the model takes, and leave the rest" (kind: Kind) {
  steps = model.some_steps(9000)
  var replay = Replay(kind, 9000, 4), text = List<u8>()
  model.tell(steps, edit replay)
  _ = replay.write(bytes => text.extend(bytes))
  expect text == plain_text(model.harvests(steps))
}
