// Lemmas for the claim that a decoder follows a transcript.

part of decoder

proof fn entry_comes_next(sent: Transcript, count: Int, rest: [u8]) {
  require sent.is_valid(), 0 <= count <= sent.entries.size, rest.size > 0
  require (sent.bytes_of_first(count) + rest).is_prefix_of(sent.bytes())

  claim count < sent.entries.size
  claim sent.entries[count].can_follow(sent.drawing_after(count))
  claim agree(rest, sent.entries[count].bytes)

  spec before = sent.bytes_of_first(count)
  prove sent.bytes()
    == before + sent.entries[count].bytes + sent.entries[count + 1..].flat_map(entry => entry.bytes)
}

proof fn packet_is_seen(bytes: [u8], packet: [u8], code: [Bool]) {
  about agree(bytes, packet), spells(packet, code)

  claim if agree(bytes, packet) and spells(packet, code) {
    is_at(bytes, 0, code)
      and is_at(bytes, code.size, padding(code.size))
      and 8 * packet.size == code.size + padding(code.size).size
  }
}

internal proof fn reads_whole_packets(decoder: Decoder) {
  require decoder.is_faithful(), decoder.decoded_size() == decoder.received

  spec sent = Sent { bytes: decoder.pushed, drawing: decoder.drawing() }

  claim if is_undamaged(decoder.pushed) { sent.is_valid() }

  prove every whole: Transcript {
    if whole.is_valid() and decoder.pushed.is_prefix_of(whole.bytes()) { sent.is_valid() }
  } by {
    transcript.first_entries_are_valid(whole, decoder.packets.value)
  }
}

internal proof fn has_all_of(decoder: Decoder, sent: Sent) {
  require decoder.is_faithful(), sent.is_valid(), decoder.pushed == sent.bytes

  claim identical(decoder.drawing(), sent.drawing) and decoder.decoded_size() == sent.bytes.size

  prove every packets: Transcript {
    if packets.gives(sent) {
      identical(decoder.drawing(), sent.drawing) and decoder.pending == []
    }
  } by {
    has_caught_up(decoder, packets)
  }
}

proof fn has_caught_up(decoder: Decoder, sent: Transcript) {
  claim if decoder.is_faithful() and sent.is_valid() and decoder.pushed == sent.bytes() {
    identical(decoder.drawing(), sent.drawing()) and decoder.pending == []
  }

  if not (decoder.is_faithful() and sent.is_valid() and decoder.pushed == sent.bytes()) { return }
  spec count = decoder.packets.value
  if count < sent.entries.size {
    prove sent.bytes()
      == sent.bytes_of_first(count)
        + sent.entries[count].bytes
        + sent.entries[count + 1..].flat_map(entry => entry.bytes)
  }
}
