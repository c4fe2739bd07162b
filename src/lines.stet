// How a text is cut into lines. This is only for claims and proofs.

// The lines, without their newlines. The last needn't have one.
pub spec fn lines_of(text: [u8]) -> [[u8]] {
  decreases text.size

  if text.size == 0 { return [] }
  end = text.find_or_end('\n')
  [text[..end]] + lines_of(text[min(end + 1, text.size)..])
}

pub spec fn is_whole_lines(text: [u8]) -> Bool { text.size == 0 or text[text.size - 1] == '\n' }

pub spec fn newline_count(text: [u8]) -> Int { text.count(byte => byte == '\n') }

// It makes no difference where a text is cut into blocks, if that's always after a newline.
pub proof fn blocks_join(first: [u8], rest: [u8]) {
  require is_whole_lines(first)
  claim lines_of(first + rest) == lines_of(first) + lines_of(rest)
  claim lines_of(first).size == newline_count(first)
  decreases first.size

  if first.size > 0 {
    end = first.find_or_end('\n')
    prove newline_count(first[..end]) == 0
    blocks_join(first[end + 1..], rest)
  }
}

// The text up to a line's end has the lines before it, and that line.
pub proof fn one_more_line(text: [u8], start: Int, end: Int) {
  require 0 <= start <= end <= text.size, start < text.size, is_whole_lines(text[..start])
  require every at in start..end { text[at] != '\n' }, end == text.size or text[end] == '\n'

  spec next = min(end + 1, text.size)
  claim lines_of(text[..next]) == lines_of(text[..start]) + [text[start..end]]

  blocks_join(text[..start], text[start..next])
}
