// Writes and reads numbers that don't fill whole bytes. The lowest bit always comes first.
//
// A number of unknown size is written as an exponential Golomb code. To write n with order k, take
// n + 2^k, which has k + z + 1 bits for some z. Write z zeros, a one, and then its low k + z bits.

// A 64-bit load has this many bits left, wherever in its first byte a field starts.
const max_width = 56

// A Golomb code holds a number below 2^48.
const max_golomb_width = 48

pub type Width = Int where 0 <= it <= max_width
pub type Order = Int where 0 <= it <= 8
pub type Unsigned = Int where 0 <= it < 1 << max_width
pub type Signed = Int where -(1 << (max_width - 1)) <= it < 1 << (max_width - 1)

// More bytes may mend what's truncated, but not what's invalid.
pub type Unreadable = truncated | invalid

// Numbers 0, -1, 1, -2, 2… as 0, 1, 2, 3, 4…, so that a small one of either sign needs few bits.
pub fn zigzag(number: Signed) -> Unsigned {
  claim unzigzag(result) == number

  if number < 0 { -2 * number - 1 } else { 2 * number }
}

pub fn unzigzag(code: Unsigned) -> Signed {
  if code % 2 == 1 { -(code / 2) - 1 } else { code / 2 }
}

pub type Writer { bytes: List<u8> = [], pending: u64 = 0, pending_bits: Int = 0 }

pub fn Writer.new() -> Writer { Writer {} }

pub fn Writer.put(edit self, number: Unsigned, width: Width) {
  require number >> width == 0

  @pending |= u64(number) << @pending_bits
  @pending_bits += width
  while @pending_bits >= 8 {
    @bytes.push(u8.wrap(@pending))
    @pending >>= 8
    @pending_bits -= 8
  }
}

pub fn Writer.put_flag(edit self, flag: Bool) { @put(Int(flag), 1) }

pub fn Writer.put_golomb(edit self, number: Unsigned, order: Order) {
  require number < 1 << max_golomb_width

  shifted = number + (1 << order)
  width = shifted.bit_width() - 1
  zeros = width - order
  @put(1 << zeros, zeros + 1)
  @put(shifted - (1 << width), width)
}

// Fills the last byte with zeros.
pub fn Writer.align(edit self) {
  if @pending_bits > 0 { @put(0, 8 - @pending_bits) }
}

// Moves the whole bytes that have been written to the end of output.
pub fn Writer.drain(edit self, edit output: List<u8>) {
  output.extend(@bytes)
  @bytes.clear()
}

pub type Reader { bytes: [u8], offset: Size = 0, bit: BitInByte = 0 }
type BitInByte = Int where 0 <= it < 8

pub fn Reader.new(bytes: [u8]) -> Reader { Reader { bytes } }

// Returns at least the next 56 bits, with zeros for those past the end.
fn Reader.peek(self) -> u64 {
  if @bytes.le64(@offset) is some(word) { return word >> @bit }
  var word = u64(0)
  for at in reverse @offset..@bytes.size { word = (word <<% 8) | u64(@bytes[at]) }
  word >> @bit
}

fn Reader.skip(edit self, width: Width) fails Unreadable {
  end = @bit + width
  if @offset + (end + 7) / 8 > @bytes.size { fail :truncated }
  @offset += end / 8
  @bit = end % 8
}

pub fn Reader.get(edit self, width: Width) -> Unsigned fails Unreadable {
  word = @peek()
  @skip(width)
  Int(word & ((u64(1) << width) - 1))
}

pub fn Reader.get_flag(edit self) -> Bool fails Unreadable { @get(1) == 1 }

pub fn Reader.get_golomb(edit self, order: Order) -> Unsigned fails Unreadable {
  zeros = @peek().trailing_zeros()
  if zeros + order > max_golomb_width {
    @skip(max_golomb_width - order + 1)  // This fails first if the zeros were past the end.
    fail :invalid
  }

  @skip(zeros + 1)
  width = zeros + order
  @get(width) + (1 << width) - (1 << order)
}

// Passes the zeros that fill the current byte, and returns how many bytes have been read.
pub fn Reader.align(edit self) -> Size fails Unreadable {
  if @bit > 0 and @get(8 - @bit) != 0 { fail :invalid }
  @offset
}
