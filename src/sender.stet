// Writes a drawing's packets in order, and keeps their bytes until they're wanted.

import ./bits { Writer }
import ./decoder { Decoder, reads_whole_packets }
import ./format { Edit, Piece, Start }
import ./geometry { Offset }
import ./ink { Ink }
import ./transcript { Drawing, Entry, Packet, Sent, Transcript, is_undamaged }
import ./units { Tolerances }

pub type Sender {
  pub readonly tolerances: Tolerances,

  // That of the last piece, or zero at the start of a stroke.
  heading: Offset = Offset {},

  // For each stroke that has been begun, whether it's erased.
  pub readonly erased: List<Bool> = [],

  has_header: Bool = false,
  last_start: Start = Start {},
  writer: Writer = Writer.new(),
  pub readonly ready: List<u8> = [],

  // The bytes of earlier sittings. `sent` and `emitted` begin with them.
  pub readonly saved: ProofOnly<List<u8>> = proof_only([]),
  pub readonly sent: ProofOnly<Sent> = proof_only(Sent {}),
  pub readonly emitted: ProofOnly<List<u8>> = proof_only([]),
}
  claim if is_undamaged(@saved) { @sent.is_valid() }
  claim @sent.bytes == @emitted + @ready and @writer.bits() == []
  claim every ink in @sent.drawing.strokes { identical(ink.tolerances, @tolerances) }
  claim @sent.drawing.heading == @heading and @sent.drawing.last_start == @last_start
  claim @sent.drawing.erased == @erased and @erased.size == @sent.drawing.strokes.size
  claim if @has_header {
    @sent.drawing.tolerances is some(written)
      and identical(written, @tolerances)
      and not (@sent.drawing.strokes.is_empty() and @saved.is_empty())
  } else {
    identical(@sent, Sent {})
  }

pub spec fn Sender.strokes(self) -> [Ink] { @sent.drawing.strokes }
pub spec fn Sender.is_pen_down(self) -> Bool { @sent.drawing.is_pen_down() }

// The last stroke.
pub spec fn Sender.ink(self) -> Ink { @strokes().last() else Ink.new(Start {}, @tolerances) }

// Whether it has emitted nothing since, and has only written to the stroke after `earlier`.
pub spec fn Sender.has_written_after(self, earlier: [Ink], before: Sender) -> Bool {
  identical(@tolerances, before.tolerances)
    and @saved == before.saved
    and @emitted == before.emitted
    and @strokes().size == earlier.size + 1
    and identical(@strokes()[..earlier.size], earlier)
    and @erased
      == if before.erased.size > earlier.size { before.erased } else { before.erased + [false] }
}

pub spec fn Sender.is_in_same_stroke(self, before: Sender) -> Bool {
  before.strokes().size > 0
    and @has_written_after(before.strokes()[..before.strokes().size - 1], before)
}

pub fn Sender.new(tolerances: Tolerances) -> Sender {
  claim result.strokes().is_empty() and result.emitted == [] and result.ready == []
  claim result.saved == [] and is_undamaged(result.saved)

  proof transcript.nothing_is_valid(Transcript {}, Sent {})
  Sender { tolerances }
}

// Carries on from the bytes that a decoder has read. If they stop with the pen down, it first ends
// that stroke, with a piece that adds nothing.
pub fn Sender.after(decoder: Decoder, tolerances: Tolerances) -> Sender {
  proved require decoder.is_faithful(), decoder.decoded_size() == decoder.received > 0
  proved require decoder.tolerances is some(written) and identical(written, tolerances)

  claim never panics
  claim identical(result.tolerances, tolerances) and not result.is_pen_down()
  claim result.saved == decoder.pushed and result.emitted == decoder.pushed
  claim identical(result.strokes(), decoder.drawing().lifted().strokes)
  claim result.erased == decoder.drawing().erased
  claim decoder.drawing().is_pen_down() or result.ready == []

  proof reads_whole_packets(decoder)
  var sender = Sender {
    tolerances,
    heading: decoder.heading,
    erased: decoder.strokes.map(stroke => stroke.is_erased),
    has_header: true,
    last_start: decoder.last_start,
    saved: decoder.pushed,
    sent: proof_only(Sent { bytes: decoder.pushed, drawing: decoder.drawing() }),
    emitted: decoder.pushed,
  }

  if decoder.strokes.last() is some(last) and not last.is_finished {
    sender.send_piece(Piece { is_last: true }, proof_only(Ink { ..last.ink(), is_finished: true }))
  }

  sender
}

pub fn Sender.send_start(edit self, start: Start) {
  proved require not @is_pen_down()

  claim never panics
  claim @has_written_after((old self).strokes(), old self)
  claim identical(@ink(), Ink.new(start, @tolerances))

  if not @has_header {
    format.write_header(edit @writer, @tolerances)
    header: ProofOnly<Drawing> = proof_only(Drawing { tolerances: @tolerances })
    end_packet(edit @writer, edit @ready, edit @sent, proof_only(:header(@tolerances)), header)
    @has_header = true
  }

  format.write_start(edit @writer, start, @last_start)
  drawing: ProofOnly<Drawing> = proof_only(@sent.drawing.with_stroke(start, @tolerances))
  end_packet(edit @writer, edit @ready, edit @sent, proof_only(:start(start)), drawing)
  @last_start = start
  @heading = Offset {}
  @erased.push(false)
}

// `next` is what the piece makes of the stroke.
pub fn Sender.send_piece(edit self, piece: Piece, next: ProofOnly<Ink>) {
  proved require @is_pen_down(), piece.can_be_written(), @ink().grows_by(piece, next)

  claim never panics
  claim @is_in_same_stroke(old self) and identical(@ink(), next)
  claim @heading == piece.shape.heading()

  format.write_piece(edit @writer, piece, @heading)
  @heading = piece.shape.heading()
  drawing: ProofOnly<Drawing> = proof_only(@sent.drawing.with_last_stroke(next, @heading))
  end_packet(edit @writer, edit @ready, edit @sent, proof_only(:piece(piece)), drawing)
}

pub fn Sender.send_edit(edit self, change: Edit) {
  proved require not @is_pen_down(), change.stroke < @erased.size

  claim never panics
  claim identical(@strokes(), (old self).strokes())
  claim @erased == (old @erased).with_item_at(change.stroke, change.is_erased)

  format.write_edit(edit @writer, change)
  drawing: ProofOnly<Drawing> = proof_only(@sent.drawing.with_edit(change))
  end_packet(edit @writer, edit @ready, edit @sent, proof_only(:change(change)), drawing)
  @erased[change.stroke] = change.is_erased
}

// Moves the bytes that are ready to the end of output.
pub fn Sender.emit(edit self, edit output: List<u8>) {
  claim output == old output + old @ready and @emitted == old @emitted + old @ready
  claim @ready == []

  @emitted = proof_only(@emitted + @ready)
  output.extend(@ready)
  @ready.clear()
}

// Pads the packet that the writer has, and moves its bytes to those that are ready.
fn end_packet(
  edit writer: Writer,
  edit ready: List<u8>,
  edit sent: ProofOnly<Sent>,
  packet: ProofOnly<Packet>,
  drawing: ProofOnly<Drawing>,
) {
  proved require writer.bits() == packet.code(sent.drawing)
  proved require packet.leads(sent.drawing, drawing)

  claim if (old sent).is_valid() { sent.is_valid() }
  claim identical(sent.drawing, drawing) and writer.bits() == []
  claim ready.starts_with(old ready)
  claim sent.bytes == (old sent).bytes + ready[(old ready).size..]

  spec start = ready.size
  writer.align()
  writer.drain(edit ready)
  entry: ProofOnly<Entry> = proof_only(Entry { packet, bytes: ready[start..], drawing })
  prove entry.can_follow(sent.drawing)
  proof transcript.entry_keeps_valid(sent, entry)
  sent = proof_only(Sent { bytes: sent.bytes + entry.bytes, drawing })
}
