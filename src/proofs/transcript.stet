// Lemmas that name the transcript behind some bytes.

part of transcript

proof fn transcript_is_witness(packets: Transcript, sent: Sent) {
  claim if packets.gives(sent) { sent.is_valid() }
}

pub proof fn nothing_is_valid(packets: Transcript, sent: Sent) {
  require packets.entries.is_empty(), identical(sent, Sent {})

  claim sent.is_valid() and is_undamaged(sent.bytes)
}

pub proof fn entry_keeps_valid(sent: Sent, entry: Entry) {
  require entry.can_follow(sent.drawing)

  spec next = Sent { bytes: sent.bytes + entry.bytes, drawing: entry.drawing }

  claim if sent.is_valid() { next.is_valid() }

  prove every packets: Transcript {
    if packets.gives(sent) { next.is_valid() }
  } by {
    transcript_is_witness(Transcript { entries: packets.entries + [entry] }, next)
  }
}

pub proof fn first_entries_are_valid(whole: Transcript, count: Int) {
  require whole.is_valid(), 0 <= count <= whole.entries.size

  spec sent = Sent { bytes: whole.bytes_of_first(count), drawing: whole.drawing_after(count) }

  claim sent.is_valid()

  transcript_is_witness(Transcript { entries: whole.entries[..count] }, sent)
}
