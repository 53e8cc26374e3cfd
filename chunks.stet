// Turns a bitmap of received chunks into the ranges to acknowledge, and the ones to ask for again.

// The chunks from `start` up to `end`, which isn't included.
pub data Range { start: Size, end: Size }

pub fn Range.size(self) -> Int { @end - @start }

Range is Shown {
  fn text(self) -> Text { "{@start}..{@end}" }
}

// What the station has of one file.
pub type File {
  pub readonly name: Text,
  pub readonly chunk_count: Size,
  pub readonly received: List<Range>,
  pub readonly missing: List<Range>,
}

pub File is Equal

// A bitmap says that this chunk arrived, but the file is too short to have it.
pub data ChunkPastEnd { chunk: Size, chunk_count: Size }

ChunkPastEnd is Shown {
  fn text(self) -> Text {
    "chunk {@chunk} is marked as received, but the file's chunk count is {@chunk_count}"
  }
}

// Chunks are numbered from 0, and chunk n is bit n % 8 of byte n / 8, counted from the lowest bit.
// Any chunks beyond the end of the bitmap are missing.
pub fn File.new(take name: Text, chunk_count: Size, bitmap: [u8]) -> File fails ChunkPastEnd {
  claim fails == any chunk in chunk_count..bitmap.size * 8 { is_marked(bitmap, chunk) }
  claim if succeeds {
    result.name == name
      and result.chunk_count == chunk_count
      and are_in_order(result.received)
      and are_in_order(result.missing)
      and total_size(result.received) == marked_below(bitmap, bitmap.size * 8)
  }

  claim if succeeds {
    every chunk: Int { covers(result.received, chunk) == is_marked(bitmap, chunk) }
  }

  claim if succeeds {
    every chunk: Int {
      covers(result.missing, chunk) == (0 <= chunk < chunk_count and not is_marked(bitmap, chunk))
    }
  }

  received = to_ranges(bitmap)

  // Either the count or the bitmap is wrong, and a false acknowledgment would lose data for good.
  if received.last() is some(last) and last.end > chunk_count {
    prove covers(received, last.end - 1) and is_marked(bitmap, last.end - 1)
    fail ChunkPastEnd { chunk: last.end - 1, chunk_count }
  }

  missing = complement(received, chunk_count)
  File { name, chunk_count, received, missing }
}

fn to_ranges(bitmap: [u8]) -> List<Range> {
  claim are_in_order(result)
  claim every chunk: Int { covers(result, chunk) == is_marked(bitmap, chunk) }
  claim total_size(result) == marked_below(bitmap, bitmap.size * 8)

  var ranges = List<Range>(), start: Size = 0
  bit_count = bitmap.size * 8
  for chunk in 0..bit_count {
    // `ranges` has the runs of set bits that have ended, and the one under way began at `start`.
    invariant start <= chunk and every at in start..chunk { is_marked(bitmap, at) }
    invariant are_in_order(ranges) and every range in ranges { range.end < start }
    invariant every at: Int { covers(ranges, at) == (at < start and is_marked(bitmap, at)) }
    invariant total_size(ranges) + chunk - start == marked_below(bitmap, chunk)

    if has_bit(bitmap, chunk) { continue }
    if start < chunk { ranges.push(Range { start, end: chunk }) }
    start = chunk + 1
  }

  if start < bit_count { ranges.push(Range { start, end: bit_count }) }
  ranges
}

fn has_bit(bitmap: [u8], chunk: Size) -> Bool {
  require chunk < bitmap.size * 8
  claim result == is_marked(bitmap, chunk)

  ((bitmap[chunk / 8] >> (chunk % 8)) & 1) == 1
}

fn complement(ranges: [Range], chunk_count: Size) -> List<Range> {
  proved require are_in_order(ranges), every range in ranges { range.end <= chunk_count }
  claim are_in_order(result)
  claim every chunk: Int {
    covers(result, chunk) == (0 <= chunk < chunk_count and not covers(ranges, chunk))
  }

  var gaps = List<Range>(), start: Size = 0
  for range in ranges {
    if start < range.start { gaps.push(Range { start, end: range.start }) }
    start = range.end
  }

  if start < chunk_count { gaps.push(Range { start, end: chunk_count }) }
  gaps
}

spec fn is_marked(bitmap: [u8], chunk: Int) -> Bool {
  0 <= chunk < bitmap.size * 8 and (bitmap[chunk / 8] & (u8(1) << (chunk % 8))) != 0
}

spec fn marked_below(bitmap: [u8], end: Int) -> Int {
  range_list(0, end).count(chunk => is_marked(bitmap, chunk))
}

spec fn total_size(ranges: [Range]) -> Int { ranges.sum(range => range.end - range.start) }

spec fn covers(ranges: [Range], chunk: Int) -> Bool {
  any range in ranges { range.start <= chunk < range.end }
}

// The ranges are sorted, none is empty, and no two overlap or even touch.
spec fn are_in_order(ranges: [Range]) -> Bool {
  (every range in ranges { range.start < range.end }) and every j in 0..ranges.size {
    every i in 0..j { ranges[i].end < ranges[j].start }
  }
}
