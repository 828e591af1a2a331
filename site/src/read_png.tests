// Reads the pixels of a PNG file as a browser writes it, which has four bytes for each.
import cursor/low_bits { Reader }
import ./stone { Color }

pub data Image { width: Int, height: Int, bytes: List<u8> }

pub fn Image.color_at(self, x: Int, y: Int) -> Color {
  [red, green, blue, opacity] = @bytes[(y * @width + x) * 4..][..4] else panic("it has four bytes")
  expect opacity == 255
  Color { red, green, blue }
}

pub fn read_png(file: [u8]) -> Image {
  // It has eight bits each of red, green, blue and opacity, and isn't interlaced.
  expect file[1..4] == "PNG" and file[24..29] == [8, 6, 0, 0, 0]
  var packed = List<u8>(), at = 8
  while at < file.size {
    size = number_at(file, at)
    if file[at + 4..at + 8] == "IDAT" { packed.extend(file[at + 8..at + 8 + size]) }
    at += size + 12
  }

  (width, height) = (number_at(file, 16), number_at(file, 20))
  bytes = unfilter(inflate(packed[2..]), width * 4)
  expect bytes.size == width * height * 4
  Image { width, height, bytes }
}

fn number_at(file: [u8], at: Int) -> Int { file.be32(at) else panic("the file is cut short") }

// Each row begins by saying how its bytes are guessed from their neighbors, and holds the errors.
fn unfilter(rows: [u8], row_size: Int) -> List<u8> {
  var bytes = List<u8>()
  for row in rows.chunks(row_size + 1) {
    is_first = bytes.is_empty()
    for i in 0..row_size {
      left = if i < 4 { 0 } else { Int(bytes[bytes.size - 4]) }
      above = if is_first { 0 } else { Int(bytes[bytes.size - row_size]) }
      diagonal = if is_first or i < 4 { 0 } else { Int(bytes[bytes.size - row_size - 4]) }
      bytes.push(u8.wrap(guess(row[0], left, above, diagonal) + row[i + 1]))
    }
  }

  bytes
}

fn guess(filter: u8, left: Int, above: Int, diagonal: Int) -> Int {
  match filter {
    0 => 0
    1 => left
    2 => above
    3 => (left + above) / 2
    4 => [left, above, diagonal].min_by(byte => (left + above - diagonal - byte).abs())
      else panic("there are three")
    else => panic("there's no such filter")
  }
}

// Undoes DEFLATE, as RFC 1951 has it.
fn inflate(packed: [u8]) -> List<u8> {
  var bits = low_bits.reader(packed), bytes = List<u8>()
  loop {
    is_last = bits.unsigned(1) == 1
    match bits.unsigned(2) {
      0 => {
        _ = bits.align()
        size = bits.unsigned(32) & 0xffff
        for _ in 0..size { bytes.push(u8(bits.unsigned(8))) }
      }
      1 => {
        sizes = List.filled(144, 8) + List.filled(112, 9) + List.filled(24, 7) + List.filled(8, 8)
        read_block(edit bits, Code.of(sizes), Code.of(List.filled(30, 5)), edit bytes)
      }
      else => {
        (symbols, distances) = read_codes(edit bits)
        read_block(edit bits, symbols, distances, edit bytes)
      }
    }

    if is_last { return bytes }
  }
}

// These are the two kinds of block that a large picture seldom has.
expect inflate(concat([[1, 4, 0, 251, 255], "ruby"])) == "ruby"
expect inflate([43, 42, 77, 170, 84, 40, 130, 17, 0]) == "ruby ruby ruby"

fn read_block(edit bits: Reader, symbols: Code, distances: Code, edit bytes: List<u8>) {
  loop {
    symbol = symbols.read(edit bits)
    if symbol == 256 { return }
    if symbol < 256 {
      bytes.push(u8(symbol))
      continue
    }

    length = if symbol == 285 { 258 } else { 3 + read_amount(edit bits, symbol - 257, 4) }
    rank = distances.read(edit bits)
    distance = 1 + read_amount(edit bits, rank, 2)
    for _ in 0..length { bytes.push(bytes[bytes.size - distance]) }
  }
}

// A length or a distance. After the first two groups of ranks, each takes one more extra bit.
fn read_amount(edit bits: Reader, rank: Int, group: Int) -> Int {
  if rank < 2 * group { return rank }
  extra = rank / group - 1
  ((group + rank % group) << extra) + bits.unsigned(extra)
}

fn read_codes(edit bits: Reader) -> (Code, Code) {
  symbol_count = 257 + bits.unsigned(5)
  distance_count = 1 + bits.unsigned(5)
  order = [16, 17, 18, 0, 8, 7, 9, 6, 10, 5, 11, 4, 12, 3, 13, 2, 14, 1, 15]
  var first_sizes = List.filled(19, 0)
  for symbol in order[..4 + bits.unsigned(4)] { first_sizes[symbol] = bits.unsigned(3) }

  code = Code.of(first_sizes)
  var sizes = List<Int>()
  while sizes.size < symbol_count + distance_count {
    match code.read(edit bits) {
      16 => sizes.grow_by(3 + bits.unsigned(2), sizes[sizes.size - 1])
      17 => sizes.grow_by(3 + bits.unsigned(3), 0)
      18 => sizes.grow_by(11 + bits.unsigned(7), 0)
      size => sizes.push(size)
    }
  }

  (Code.of(sizes[..symbol_count]), Code.of(sizes[symbol_count..]))
}

// A Huffman code: the symbols that take one bit, then those that take two, and so on.
type Code { by_size: List<List<Int>> }

fn Code.of(sizes: [Int]) -> Code {
  var by_size = List.filled(15, List<Int>())
  for symbol, size in sizes {
    if size > 0 { by_size[size - 1].push(symbol) }
  }

  Code { by_size }
}

fn Code.read(self, edit bits: Reader) -> Int {
  var position = 0
  for symbols in @by_size {
    position = 2 * position + bits.unsigned(1)
    if position < symbols.size { return symbols[position] }
    position -= symbols.size
  }

  panic("there's no such code")
}
