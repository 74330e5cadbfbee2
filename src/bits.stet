// Writes and reads numbers that don't fill whole bytes. The lowest bit always comes first.
//
// A number of unknown size is written as an exponential Golomb code. To write n with order k, take
// n + 2^k, which has k + z + 1 bits for some z. Write z zeros, a one, and then its low k + z bits.

// The claims describe a stream as a list of bits, and a value's *code* as the bits that stand for
// it. A writer claims to append a code. A reader claims that if it sees one, it returns that value
// and moves past it, unless the bytes stop first.

part proofs/bits

// A 64-bit load has this many bits left, wherever in its first byte a field starts.
const max_width = 56

// A Golomb code holds a number below 2^48.
const max_golomb_width = 48

pub type Width = Int where 0 <= it <= max_width
pub type Order = Int where 0 <= it <= 8
pub type Unsigned = Int where 0 <= it < 1 << max_width
pub type Signed = Int where -(1 << (max_width - 1)) <= it < 1 << (max_width - 1)

// More bytes may mend what's truncated, but not what's invalid.
pub type Unreadable = truncated | invalid

// Numbers 0, -1, 1, -2, 2… as 0, 1, 2, 3, 4…, so that a small one of either sign needs few bits.
pub fn zigzag(number: Signed) -> Unsigned {
  claim unzigzag(result) == number

  if number < 0 { -2 * number - 1 } else { 2 * number }
}

pub fn unzigzag(code: Unsigned) -> Signed {
  if code % 2 == 1 { -(code / 2) - 1 } else { code / 2 }
}

// The low bits of a number.
pub spec fn field(number: Int, width: Int) -> [Bool] {
  opaque

  claim result.size == max(width, 0)
  claim every i in 0..width { result[i] == has_bit(u64.of(number) else 0, i) }

  range_list(0, width).map(i => has_bit(u64.of(number) else 0, i))
}

pub spec fn flag_code(flag: Bool) -> [Bool] { field(Int(flag), 1) }

pub spec fn golomb_code(number: Int, order: Order) -> [Bool] {
  opaque

  zeros = golomb_zeros(number, order)
  width = zeros + order
  field(1 << zeros, zeros + 1) + field(number + (1 << order) - (1 << width), width)
}

spec fn golomb_zeros(number: Int, order: Order) -> Int {
  opaque

  claim 0 <= result <= max_width
  claim if 0 <= number < 1 << max_golomb_width {
    result + order <= max_golomb_width
      and 1 << (result + order) <= number + (1 << order) < 2 << (result + order)
  }

  max(((Unsigned.of(number) else 0) + (1 << order)).bit_width() - 1 - order, 0)
}

// The zeros that fill the last byte, after this many bits.
pub spec fn padding(size: Int) -> [Bool] { field(0, (8 - size % 8) % 8) }

pub spec fn bits_of(bytes: [u8]) -> [Bool] {
  opaque

  claim result.size == 8 * bytes.size
  claim every i in 0..8 * bytes.size { result[i] == has_bit(bytes[i / 8], i % 8) }

  range_list(0, 8 * bytes.size).map(i => has_bit(bytes[i / 8], i % 8))
}

pub type Writer { bytes: List<u8> = [], pending: u64 = 0, pending_bits: BitInByte = 0 }
  claim @pending >> @pending_bits == 0

// What has been written, and not yet drained.
pub spec fn Writer.bits(self) -> [Bool] { bits_of(@bytes) + field(@pending, @pending_bits) }

pub fn Writer.new() -> Writer {
  claim result.bits() == []

  Writer {}
}

pub fn Writer.put(edit self, number: Unsigned, width: Width) {
  require number >> width == 0

  claim @bits() == (old self).bits() + field(number, width)

  proof fields_join(@pending, @pending_bits, number, width)
  var word = @pending | (u64(number) << @pending_bits), count = @pending_bits + width
  while count >= 8 {
    invariant bits_of(@bytes) + field(word, count) == (old self).bits() + field(number, width)

    @bytes.push(u8.wrap(word))
    word >>= 8
    count -= 8
  }

  (@pending, @pending_bits) = (word, count)
}

pub fn Writer.put_flag(edit self, flag: Bool) {
  claim @bits() == (old self).bits() + flag_code(flag)

  @put(Int(flag), 1)
}

pub fn Writer.put_golomb(edit self, number: Unsigned, order: Order) {
  require number < 1 << max_golomb_width

  claim @bits() == (old self).bits() + golomb_code(number, order)

  shifted = number + (1 << order)
  width = shifted.bit_width() - 1
  zeros = width - order
  @put(1 << zeros, zeros + 1)
  @put(shifted - (1 << width), width)
}

// Fills the last byte with zeros.
pub fn Writer.align(edit self) {
  claim @bits() == (old self).bits() + padding((old self).bits().size)

  if @pending_bits > 0 { @put(0, 8 - @pending_bits) }
}

// Moves the whole bytes that have been written to the end of output.
pub fn Writer.drain(edit self, edit output: List<u8>) {
  claim output.starts_with(old output)
  claim if (old self).bits().size % 8 == 0 {
    bits_of(output[(old output).size..]) == (old self).bits() and @bits() == []
  }

  output.extend(@bytes)
  @bytes.clear()
}

pub type Reader { pub readonly bytes: [u8], offset: Size = 0, bit: BitInByte = 0 }
  claim 8 * @offset + @bit <= 8 * @bytes.size

type BitInByte = Int where 0 <= it < 8

pub spec fn Reader.position(self) -> Int { 8 * @offset + @bit }

// Whether the code comes next, as far as the bytes go.
pub spec fn Reader.sees(self, code: [Bool]) -> Bool { is_at(@bytes, @position(), code) }

// Whether the bytes stop before the end of the code.
pub spec fn Reader.lacks(self, code: [Bool]) -> Bool { @position() + code.size > 8 * @bytes.size }

pub spec fn Reader.has_passed(self, code: [Bool], before: Reader) -> Bool {
  @bytes == before.bytes and @position() == before.position() + code.size
}

pub spec fn Reader.is_beyond(self, before: Reader) -> Bool {
  @bytes == before.bytes and @position() > before.position()
}

pub spec fn is_at(bytes: [u8], position: Int, code: [Bool]) -> Bool {
  opaque

  position >= 0 and every i in 0..code.size {
    if position + i < 8 * bytes.size { bits_of(bytes)[position + i] == code[i] }
  }
}

pub fn Reader.new(bytes: [u8]) -> Reader {
  claim result.bytes == bytes and result.position() == 0

  Reader { bytes }
}

// Returns at least the next 56 bits, with zeros for those past the end.
fn Reader.peek(self) -> u64 {
  claim every i in 0..max_width {
    has_bit(result, i) == (bits_of(@bytes).get(@position() + i) else false)
  }

  word = @bytes.le64(@offset) else @bytes[@offset..].load_le64_padded()
  proof word_has_bits(word, @bytes, @offset, @bit)
  word >> @bit
}

fn Reader.skip(edit self, width: Width) fails Unreadable {
  end = @bit + width
  if @offset + (end + 7) / 8 > @bytes.size { fail :truncated }
  @offset += end / 8
  @bit = end % 8
}

pub fn Reader.get(edit self, width: Width) -> Unsigned fails Unreadable {
  claim if succeeds {
    result >> width == 0 and @position() == (old self).position() + width
  }

  claim every number: Unsigned {
    code = field(number, width)
    if number >> width == 0 and (old self).sees(code) {
      if succeeds {
        result == number and @has_passed(code, old self)
      } else {
        fails :truncated and (old self).lacks(code)
      }
    }
  }

  word = @peek()
  @skip(width)
  Int(word & ((u64(1) << width) - 1))
}

pub fn Reader.get_flag(edit self) -> Bool fails Unreadable {
  claim every flag: Bool {
    code = flag_code(flag)
    if (old self).sees(code) {
      if succeeds {
        result == flag and @has_passed(code, old self)
      } else {
        fails :truncated and (old self).lacks(code)
      }
    }
  }

  @get(1) == 1
}

pub fn Reader.get_golomb(edit self, order: Order) -> Unsigned fails Unreadable {
  claim if succeeds { @is_beyond(old self) }
  claim every number: Unsigned {
    code = golomb_code(number, order)
    if number < 1 << max_golomb_width and (old self).sees(code) {
      if succeeds {
        result == number and @has_passed(code, old self)
      } else {
        fails :truncated and (old self).lacks(code)
      }
    }
  }

  word = @peek()
  zeros = word.trailing_zeros()
  prove every number: Unsigned {
    count = golomb_zeros(number, order)
    if number < 1 << max_golomb_width and @sees(golomb_code(number, order)) {
      if @position() + count < 8 * @bytes.size { zeros == count } else { zeros > count }
    }
  } by {
    zeros_are_counted(word, @bytes, @position(), golomb_zeros(number, order))
  }

  if zeros + order > max_golomb_width {
    @skip(max_golomb_width - order + 1)  // This fails first if the zeros were past the end.
    fail :invalid
  }

  @skip(zeros + 1)
  width = zeros + order
  @get(width) + (1 << width) - (1 << order)
}

// Passes the zeros that fill the current byte, and returns how many bytes have been read.
pub fn Reader.align(edit self) -> Size fails Unreadable {
  spec code = padding((old self).position())

  claim if succeeds {
    8 * result == (old self).position() + code.size and result <= @bytes.size
  }

  claim if (old self).sees(code) { succeeds }

  if @bit > 0 and @get(8 - @bit) != 0 { fail :invalid }
  @offset
}
