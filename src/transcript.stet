// What a drawing's bytes mean. Only proofs use this file, and it's where the two halves meet: the
// encoder is proved to emit a transcript, and the decoder to follow any transcript that it's given.

part proofs/transcript

import ./bits { bits_of, padding }
import ./format { Edit, Piece, Start, edit_code, header_code, piece_code, start_code }
import ./geometry { Offset }
import ./ink { Ink }
import ./units { Tolerances }

// All that's known after some packets.
pub spec data Drawing {
  tolerances: Tolerances? = none,
  strokes: List<Ink> = [],
  erased: List<Bool> = [],  // Whether each stroke is.
  last_start: Start = Start {},
  heading: Offset = Offset {},
}

pub spec fn Drawing.is_pen_down(self) -> Bool {
  @strokes.size > 0 and not @strokes[@strokes.size - 1].is_finished
}

pub spec type Packet = header(Tolerances) | start(Start) | piece(Piece) | change(Edit)

pub spec fn Packet.code(self, before: Drawing) -> [Bool] {
  match self {
    :header(tolerances) => header_code(tolerances)
    :start(start) => start_code(start, before.last_start)
    :piece(piece) => piece_code(piece, before.heading)
    :change(change) => edit_code(change)
  }
}

// Whether the packet may come next in one drawing, and turns it into the other.
pub spec fn Packet.leads(self, before: Drawing, after: Drawing) -> Bool {
  match self {
    :header(tolerances) =>
      before.tolerances is none and identical(after, Drawing { ..before, tolerances })
    :start(start) => before.tolerances is some(tolerances)
      and not before.is_pen_down()
      and identical(after, before.with_stroke(start, tolerances))
    :piece(piece) => before.tolerances is not none
      and before.is_pen_down()
      and piece.can_be_written()
      and after.strokes.last() is some(ink)
      and before.strokes[before.strokes.size - 1].grows_by(piece, ink)
      and identical(after, before.with_last_stroke(ink, piece.shape.heading()))
    :change(change) => before.tolerances is not none
      and not before.is_pen_down()
      and change.stroke < before.erased.size
      and identical(after, before.with_edit(change))
  }
}

// A packet, its bytes, and the drawing after it.
pub spec data Entry { packet: Packet, bytes: List<u8>, drawing: Drawing }

pub spec fn Entry.can_follow(self, before: Drawing) -> Bool {
  opaque

  @packet.leads(before, @drawing) and spells(@bytes, @packet.code(before))
}

pub spec fn Drawing.with_stroke(self, start: Start, tolerances: Tolerances) -> Drawing {
  strokes = @strokes + [Ink.new(start, tolerances)]
  Drawing { ..self, strokes, erased: @erased + [false], last_start: start, heading: Offset {} }
}

pub spec fn Drawing.with_last_stroke(self, ink: Ink, heading: Offset) -> Drawing {
  Drawing { ..self, strokes: @strokes[..max(@strokes.size - 1, 0)] + [ink], heading }
}

pub spec fn Drawing.with_edit(self, change: Edit) -> Drawing {
  require change.stroke < @erased.size

  Drawing { ..self, erased: @erased.with_item_at(change.stroke, change.is_erased) }
}

// The same drawing, with any unfinished stroke finished as it stands.
pub spec fn Drawing.lifted(self) -> Drawing {
  if not @is_pen_down() { return self }
  @with_last_stroke(Ink { ..@strokes[@strokes.size - 1], is_finished: true }, Offset {})
}

// Whether the bytes have this code, and then only its padding.
pub spec fn spells(bytes: [u8], code: [Bool]) -> Bool {
  bytes.size > 0 and bits_of(bytes) == code + padding(code.size)
}

pub spec data Transcript { entries: List<Entry> = [] }

pub spec fn Transcript.is_valid(self) -> Bool {
  opaque

  every i, entry in @entries { entry.can_follow(@drawing_after(i)) }
}

pub spec fn Transcript.drawing_after(self, count: Int) -> Drawing {
  if 0 < count <= @entries.size { @entries[count - 1].drawing } else { Drawing {} }
}

pub spec fn Transcript.bytes_of_first(self, count: Int) -> [u8] {
  @entries[..count.clamp(0, @entries.size)].flat_map(entry => entry.bytes)
}

pub spec fn Transcript.drawing(self) -> Drawing { @drawing_after(@entries.size) }
pub spec fn Transcript.bytes(self) -> [u8] { @bytes_of_first(@entries.size) }

// Whether it's valid, and ends with the pen lifted, or has no packets at all.
pub spec fn Transcript.is_whole(self) -> Bool {
  @is_valid()
    and (@entries.is_empty() or (@drawing().strokes.last() is some(ink) and ink.is_finished))
}

// Whether the bytes are the beginning of a valid transcript, as all that an encoder writes are.
pub spec fn is_undamaged(bytes: [u8]) -> Bool {
  opaque

  any whole: Transcript { whole.is_valid() and bytes.is_prefix_of(whole.bytes()) }
}

// Some bytes, and the drawing that their sender takes them for. A sender can't keep a transcript
// itself, since it may have been opened on damaged bytes that a decoder accepts and no transcript
// has.
pub spec data Sent { bytes: List<u8> = [], drawing: Drawing = Drawing {} }

pub spec fn Sent.is_valid(self) -> Bool {
  opaque

  any packets: Transcript { packets.gives(self) }
}

pub spec fn Transcript.gives(self, sent: Sent) -> Bool {
  @is_valid() and @bytes() == sent.bytes and identical(@drawing(), sent.drawing)
}
