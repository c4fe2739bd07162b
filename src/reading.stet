// Reads a trace from a file or a pipe, and parses it on all cores as it comes.
import cores
import io
import ./bitmap { PageCount }
import ./listeners { Listener }
import ./traces { Parser }

// A block's text and its writes fit in one core's cache.
const default_block_bytes = 1 << 18

type BlockBytes = Int where 1 <= it <= default_block_bytes

// Tells the whole trace to the listener that `start` makes for its size of memory.
pub fn read<L: Listener + Owned>(
  take input: io.Reader,
  start: fn(PageCount) -> L,
  block_bytes: BlockBytes = default_block_bytes,
) -> L {
  header = traces.read_header(() => input.read_until('\n'))
  var parser = Parser(header, start(header.page_count))

  // One block isn't worth starting threads for.
  if input.fill(block_bytes) < block_bytes {
    parser.add(traces.parse_block(input.buffered(), header.page_count))
    return parser.finish()
  }

  (finished, _) = cores.fold_stream(
    input,
    (edit source) => next_lines(edit source, block_bytes),
    :in_order,
    parser,
    (take text) => traces.parse_block(text, header.page_count),
    (edit so_far, take block) => {
      if block.page_count != so_far.header.page_count { panic("one header is used throughout") }
      so_far.add(block)
    },
  )

  finished.finish()
}

// Returns some whole lines, or none at the end of the input.
fn next_lines(edit input: io.Reader, block_bytes: BlockBytes) -> List<u8>? {
  var wanted: Int = block_bytes
  loop {
    size = input.fill(wanted)
    if size == 0 { return none }
    last = if size < wanted { size - 1 } else { input.buffered().find_last('\n') else -1 }
    if last >= 0 {
      lines = copy input.buffered()[..=last]
      input.skip(lines.size)
      return lines
    }

    wanted = 2 * size
  }
}
