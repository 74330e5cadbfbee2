// Turns bytes back into strokes, in whatever chunks they arrive.

part proofs/decoder

import ./bits { bits_of, is_at, padding }
import ./bits { Reader, Unreadable }
import ./format { Piece, Start }
import ./geometry { Offset }
import ./stroke { Stroke }
import ./transcript { Drawing, Entry, Sent, Transcript, is_undamaged, spells }
import ./units { Tolerances }

// Each case has the offset of the packet that couldn't be read.
pub type Damaged = truncated(Size) | invalid(Size)

pub Damaged is Shown {
  fn text(self) -> Text {
    match self {
      :truncated(offset) =>
        "the drawing stops in the middle of a stroke or an edit, after byte {offset}"
      :invalid(offset) => "the data at byte {offset} isn't part of a valid drawing"
    }
  }
}

pub type Decoder {
  // All that has arrived so far. Only the last stroke can be unfinished.
  pub readonly strokes: List<Stroke> = [],

  // How many bytes have been pushed, which is where a sender should resume.
  pub readonly received: Size = 0,

  pending: List<u8> = [],  // The beginning of a packet whose end hasn't arrived.
  invalid_at: Size? = none,
  internal readonly tolerances: Tolerances? = none,
  internal readonly last_start: Start = Start {},
  internal readonly heading: Offset = Offset {},
  scratch: Piece = Piece {},

  internal readonly pushed: ProofOnly<List<u8>> = proof_only([]),
  packets: ProofOnly<Count> = proof_only(Count { value: 0 }),
} where pending.size <= received
  claim every stroke in @strokes {
    @tolerances is some(tolerances) and identical(stroke.tolerances, tolerances)
  }
  claim every pub method {
    if (old self).is_faithful() { @is_faithful() }
  }

type PacketSize = Size where it > 0

spec data Count { value: Int }

internal spec fn Decoder.drawing(self) -> Drawing {
  strokes = @strokes.map(stroke => stroke.ink())
  erased = @strokes.map(stroke => stroke.is_erased)
  Drawing { tolerances: @tolerances, strokes, erased, last_start: @last_start, heading: @heading }
}

// If the bytes so far begin a valid transcript, the decoder has read each of its packets that has
// arrived, however the bytes were cut into chunks. Whatever the bytes, its first was a header.
internal spec fn Decoder.is_faithful(self) -> Bool {
  @received == @pushed.size
    and (@is_damaged() or (@tolerances is none) == (@decoded_size() == 0))
    and every sent: Transcript {
      if sent.is_valid() and @pushed.is_prefix_of(sent.bytes()) { @is_following(sent) }
    }
}

internal spec fn Decoder.is_following(self, sent: Transcript) -> Bool {
  count = @packets.value
  @invalid_at is none
    and 0 <= count <= sent.entries.size
    and identical(@drawing(), sent.drawing_after(count))
    and @pushed == sent.bytes_of_first(count) + @pending
    and (count == sent.entries.size or @pending.size < sent.entries[count].bytes.size)
}

internal spec fn Decoder.is_damaged(self) -> Bool { @invalid_at is not none }

pub fn Decoder.new() -> Decoder {
  claim result.is_faithful() and result.pushed == []

  Decoder {}
}

// Takes the next bytes of a drawing. After a failure, the strokes from before the damage remain,
// and every later push fails in the same way.
pub fn Decoder.push(edit self, chunk: [u8]) fails Damaged {
  claim never panics except [count_received]
  claim terminates

  // Later bytes, even damaged ones, only add to what has arrived, or erase and restore it.
  claim only_grow(old @strokes, @strokes)

  // The first failure is final.
  claim if fails problem { problem is :invalid(offset) and @invalid_at == offset }
  claim if old @invalid_at is not none { fails and identical(self, old self) }

  claim if old @invalid_at is none { @pushed == old @pushed + chunk }

  if @invalid_at is some(offset) { fail :invalid(offset) }
  @pushed = proof_only(@pushed + chunk)
  first_offset = @decoded_size()
  @received = count_received(@received, chunk)
  var bytes = replace(edit @pending, [])
  bytes.extend(chunk)

  var used: Size = 0
  while used < bytes.size {
    invariant if (old self).is_faithful() { (@tolerances is none) == (first_offset + used == 0) }
    invariant every sent: Transcript {
      if (old self).is_faithful() and sent.is_valid() and @pushed.is_prefix_of(sent.bytes()) {
        0 <= @packets.value <= sent.entries.size
          and identical(@drawing(), sent.drawing_after(@packets.value))
          and @pushed == sent.bytes_of_first(@packets.value) + bytes[used..]
      }
    }

    prove every sent: Transcript {
      if (old self).is_faithful() and sent.is_valid() and @pushed.is_prefix_of(sent.bytes()) {
        @packets.value < sent.entries.size
          and sent.entries[@packets.value].can_follow(@drawing())
          and agree(bytes[used..], sent.entries[@packets.value].bytes)
      }
    } by {
      entry_comes_next(sent, @packets.value, bytes[used..])
    }

    size = @read_packet(bytes[used..]) catch problem {
      if problem is :truncated { break }
      @invalid_at = first_offset + used
      fail :invalid(first_offset + used)
    }

    used += size
    @packets = proof_only(Count { value: @packets.value + 1 })
  }

  @pending = bytes[used..]
}

// Returns the strokes, or fails unless the bytes so far end where a stroke or an edit does.
pub fn Decoder.finish(take self) -> List<Stroke> fails Damaged {
  claim never panics
  claim if succeeds { identical(result, @strokes) }
  claim every sent: Transcript {
    if @is_faithful() and sent.is_whole() and @pushed == sent.bytes() {
      succeeds and identical(@drawing(), sent.drawing())
    }
  }

  claim if @invalid_at is some(offset) { fails :invalid(at) and at == offset }

  if @invalid_at is some(offset) { fail :invalid(offset) }
  is_between_strokes = @strokes.last()?.is_finished else (@received == 0)
  if not is_between_strokes or not @pending.is_empty() { fail :truncated(@decoded_size()) }

  @strokes
}

// How many bytes have arrived in whole packets.
internal fn Decoder.decoded_size(self) -> Size { @received - @pending.size }

// Returns the packet's size. Nothing is kept of a packet until all of it has been read.
fn Decoder.read_packet(edit self, bytes: [u8]) -> PacketSize fails Unreadable {
  claim if succeeds { result <= bytes.size }
  claim only_grow(old @strokes, @strokes)
  claim if fails { identical(@strokes, old @strokes) }
  claim every entry: Entry {
    if entry.can_follow((old self).drawing()) and agree(bytes, entry.bytes) {
      if bytes.size >= entry.bytes.size {
        succeeds and result == entry.bytes.size and identical(@drawing(), entry.drawing)
      } else {
        fails :truncated and identical(@drawing(), (old self).drawing())
      }
    }
  }

  var reader = Reader.new(bytes)
  tolerances = @tolerances else {
    @tolerances = format.read_header(edit reader)
    return reader.align()
  }

  if edit @strokes.last() is some(last) and not last.is_finished {
    format.read_piece(edit reader, edit @scratch, @heading)
    size = reader.align()
    if not last.add_piece(@scratch) { fail :invalid }
    @heading = @scratch.shape.heading()
    return size
  }

  packet = format.read_start_or_edit(edit reader, @last_start)
  size = reader.align()
  match packet {
    :start(start) => {
      @strokes.push(Stroke.new(start, tolerances))
      @last_start = start
      @heading = Offset {}
    }
    :change(change) => {
      if change.stroke >= @strokes.size { fail :invalid }
      @strokes[change.stroke].set_erased(change.is_erased)
    }
  }

  size
}

fn count_received(before: Size, chunk: [u8]) -> Size {
  Size.of(before + chunk.size) else panic("a drawing can't have more than 2^56 bytes")
}

spec fn only_grow(before: [Stroke], after: [Stroke]) -> Bool {
  after.size >= before.size and every i, stroke in before { stroke.is_start_of(after[i]) }
}

// Whether they're the same as far as both go.
spec fn agree(a: [u8], b: [u8]) -> Bool {
  every i in 0..min(a.size, b.size) { a[i] == b[i] }
}
