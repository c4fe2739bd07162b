// The proofs stop at the blocks that the parser is given. These tests cover cutting a file into
// them.
import sim
import system { FakeDisk }
import ./collector { Collector, Outcome }
import ./plain_parser

with Fs, Disk, FileInfo, FileControl = FakeDisk.new()

fn check(text: [u8], block_bytes: BlockBytes) {
  io.save("trace", text)
  outcome = Outcome.accepted(
    read(io.reader("trace"), page_count => Collector(page_count), block_bytes).script
  ) catch traces.ParseError(e) {
    :refused(e)
  }

  expect outcome == (Outcome.accepted(plain_parser.parse(text)) catch e { :refused(e) })
}

// A reader takes 4 KB at first, so it's a longer file whose lines it really cuts.
const long_pass = "1234\n567\n".repeat(1500)

test "a long file reads as the plain parser has it, wherever its chunks and blocks end" {
  ending = each("harvest\n", "harvest", "harvest\n8", "harvest\n\nx\ny\n", "9999\nharvest\n")
  block_bytes = each(1, 5000, default_block_bytes)
  for padding in 0..9 {
    text = "#{"-".repeat(padding)}\npages 5000\n{long_pass}harvest\n{long_pass}{ending}"
    check(text, block_bytes)
  }
}

test "a line may be longer than many blocks" {
  ending = each("\n7\nharvest\n", "\nx\n", "")
  check("pages 10\n3\nharvest\n#{"4".repeat(20_000)}{ending}", each(1, 4096))
}

test "a file may end just where a block does" {
  body = "3\n4\nharvest\n"
  check("pages 10\n{body}", each(body.size - 1..=body.size + 1))
  check("pages 10", 1)
  check("", 1)
}

test "the first of two bad lines is blamed, however the cores take turns" {
  simulate(only: [], () => check("pages 5000\n{long_pass}x\n{long_pass}5000\nharvest\n", 1))
}

// Any of its prefixes that ends with a pass would be a good trace too.
test "a read that fails is never taken for the end of the trace" {
  text = "pages 5000\n{"1234\nharvest\n".repeat(2000)}"
  io.save("trace", text)
  block_bytes = each(1, 5000, default_block_bytes)
  simulate(() => {
    collected = read(
      io.reader("trace"),
      page_count => Collector(page_count),
      block_bytes,
    ) catch io.Error(_) {
      return
    }

    expect collected.script == plain_parser.parse(text)
  })
}
