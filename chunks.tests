// Shows a file's received ranges, and then its missing ones.
fn ranges_of(chunk_count: Size, bitmap: [u8]) -> Text {
  file = File.new("photo", chunk_count, bitmap)
  "{file.received} {file.missing}"
}

test ranges_of {
  0, []                          => "[] []"
  8, [0x00]                      => "[] [0..8]"
  8, [0xff]                      => "[0..8] []"
  8, [0b0000_0001]               => "[0..1] [1..8]"
  8, [0b1000_0000]               => "[7..8] [0..7]"
  12, [0b1100_0110, 0b0000_0011] => "[1..3, 6..10] [0..1, 3..6, 10..12]"
  3, [0b0000_0111, 0, 0]         => "[0..3] []"
  1 << 50, [0xff]                => "[0..8] [8..{1 << 50}]"
}

test "a chunk beyond the file's end is refused" {
  expect File.new("photo", 3, [0b0000_1001]) fails ChunkPastEnd { chunk: 3, chunk_count: 3 }
  expect File.new("photo", 0, [0, 1]) fails ChunkPastEnd { chunk: 8, chunk_count: 0 }
  expect "{ChunkPastEnd { chunk: 3, chunk_count: 2 }}"
    == "chunk 3 is marked as received, but the file's chunk count is 2"
}

fn chunks_in(ranges: [Range]) -> List<Int> {
  var chunks = List<Int>()
  for range in ranges {
    for chunk in range.start..range.end { chunks.push(chunk) }
  }

  chunks
}

test "the ranges list the chunks that a plain list has" (has_arrived: List<Bool>) {
  var bitmap = List.filled(has_arrived.size.ceil_div(8), u8(0))
  var received = List<Int>(), missing = List<Int>()
  for chunk, is_here in has_arrived {
    if is_here {
      bitmap[chunk / 8] += u8(2.pow(chunk % 8))
      received.push(chunk)
    } else {
      missing.push(chunk)
    }
  }

  file = File.new("photo", has_arrived.size, bitmap)
  expect chunks_in(file.received) == received and chunks_in(file.missing) == missing
}

test "the received ranges are as long as the number of set bits" (bitmap: List<u8>) {
  file = File.new("photo", bitmap.size * 8, bitmap)
  expect file.received.sum(range => range.size()) == bitmap.sum(byte => Int(byte.count_ones()))
}
