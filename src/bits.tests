type GolombNumber = Int where 0 <= it < 1 << max_golomb_width

fn Writer.finish(edit self) -> List<u8> {
  var bytes = List<u8>()
  @align()
  @drain(edit bytes)
  bytes
}

// Follows the description of the code, one bit at a time.
fn plain_golomb(numbers: [GolombNumber], order: Order) -> List<u8> {
  var bits = List<Int>()
  for number in numbers {
    shifted = number + 2.pow(order)
    var zeros = 0
    while 2.pow(order + zeros + 1) <= shifted { zeros += 1 }
    bits.grow_by(zeros, 0)
    bits.push(1)
    for i in 0..order + zeros { bits.push(shifted / 2.pow(i) % 2) }
  }

  var bytes = List.filled(bits.size.ceil_div(8), u8(0))
  for i, bit in bits { bytes[i / 8] += u8(bit * 2.pow(i % 8)) }
  bytes
}

test zigzag {
  0  => 0
  -1 => 1
  1  => 2
  -2 => 3
}

test "fields cross bytes, lowest bit first" {
  var writer = Writer.new()
  writer.put(0b101, 3)
  writer.put(0b1100_001, 7)
  writer.put_flag(true)
  bytes = writer.finish()
  expect bytes == [0b00001_101, 0b1_11]

  var reader = Reader.new(bytes)
  expect reader.get(3) == 0b101
  expect reader.get(7) == 0b1100_001
  expect reader.get_flag()
  expect reader.align() == 2
  expect reader.get(1) fails :truncated
}

test "Golomb codes match a plain version, and read back" (
  numbers: List<GolombNumber>,
  order: Order,
) {
  var writer = Writer.new()
  for number in numbers { writer.put_golomb(number, order) }
  bytes = writer.finish()
  expect bytes == plain_golomb(numbers, order)

  var reader = Reader.new(bytes)
  for number in numbers { expect reader.get_golomb(order) == number }
  expect reader.align() == bytes.size
}

test "a run of zeros is only invalid once it's too long for any code" {
  zeros = [u8(0); 7]
  var short = Reader.new(zeros[..6]), long = Reader.new(zeros)
  expect short.get_golomb(0) fails :truncated
  expect long.get_golomb(0) fails :invalid
}

test "padding has to be zero" {
  bytes = [u8(0b101)]
  var reader = Reader.new(bytes)
  expect reader.get_flag()
  expect reader.align() fails :invalid
}
