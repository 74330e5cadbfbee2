// Lemmas that tie shifts and masks to lists of bits.

part of bits

pub proof fn codes_follow(bytes: [u8], position: Int, first: [Bool], second: [Bool]) {
  about is_at(bytes, position, first + second)

  claim if is_at(bytes, position, first + second) {
    is_at(bytes, position, first) and is_at(bytes, position + first.size, second)
  }
}

proof fn fields_join(low: u64, low_width: BitInByte, high: Unsigned, high_width: Width) {
  require low >> low_width == 0, high >> high_width == 0

  spec word = low | (u64(high) <<% low_width)

  claim word == low | (u64(high) << low_width)
  claim word >> (low_width + high_width) == 0
  claim field(word, low_width + high_width) == field(low, low_width) + field(high, high_width)
}

proof fn word_has_bits(word: u64, bytes: [u8], offset: Size, bit: BitInByte) {
  require every k in 0..8 { byte_of(word, k) == (bytes.get(offset + k) else 0) }

  claim every i in 0..max_width {
    has_bit(word >> bit, i) == (bits_of(bytes).get(8 * offset + bit + i) else false)
  }
}

proof fn zeros_are_counted(word: u64, bytes: [u8], position: Int, count: Int) {
  require 0 <= count <= max_golomb_width, is_at(bytes, position, field(1 << count, count + 1))
  require every i in 0..max_width {
    has_bit(word, i) == (bits_of(bytes).get(position + i) else false)
  }

  claim if position + count < 8 * bytes.size {
    word.trailing_zeros() == count
  } else {
    word.trailing_zeros() > count
  }
}
