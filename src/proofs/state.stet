// Lemmas about stored packets, and about changes that keep the State valid.
part of state

pub proof fn forms_agree(stored: StoredPacket, packet: Packet, block_count: Size) {
  require stored.is_form_of(packet)
  claim every file: File {
    stored.is_true_of(file, block_count) == packet.is_true_of(file, block_count)
  } by {
    prove every at in 0..packet.data.size {
      file.mix(stored.named(block_count), at, block_count)
        == file.mix(packet.blocks, at, block_count)
    } by {
      mixes_alike(file, stored.named(block_count), file, packet.blocks, at, block_count)
    }
  }
}

pub proof fn gives_one_block(stored: StoredPacket, block: Size, block_count: Size) {
  require block < block_count, every n: Int { stored.blocks.has(n) == (n == block) }
  claim every file: File {
    stored.is_true_of(file, block_count) == file.has_block(block, stored.data)
  } by {
    prove every at in 0..stored.data.size {
      file.mix(stored.named(block_count), at, block_count) == file.byte(block, at)
    } by {
      mix_of_one(file, stored.named(block_count), block, at, block_count)
    }
  }
}

// A change to the rows of one file can't make any other invalid.
pub proof fn others_stay_valid(before: State, after: State, changed: Uuid) {
  require before.is_valid(), after.has_distinct_ids()
  require every id: Uuid {
    if id != changed { after.has_same_rows(before, id) }
  }

  require every name: Text {
    if after.uploads.row(name) is some(upload) {
      if upload.id == changed {
        after.bears_out(upload)
      } else {
        identical(before.uploads.row(name), some(upload))
      }
    }
  }

  require every name: Text {
    if after.outgoing.row(name) is some(offer) {
      if offer.id == changed {
        after.has_whole_file(offer.id, offer.file, :complete)
      } else {
        identical(before.outgoing.row(name), some(offer))
      }
    }
  }

  claim after.is_valid()

  prove every name: Text {
    if after.uploads.row(name) is some(upload) { after.bears_out(upload) }
  } by {
    if after.uploads.row(name) is some(upload) and upload.id != changed {
      stays_borne_out(before, after, upload)
    }
  }

  prove every name: Text {
    if after.outgoing.row(name) is some(offer) {
      after.has_whole_file(offer.id, offer.file, :complete)
    }
  } by {
    if after.outgoing.row(name) is some(offer) and offer.id != changed {
      stays_whole(before, after, offer.id, offer.file, :complete)
    }
  }
}

proof fn stays_borne_out(before: State, after: State, upload: Upload) {
  require after.has_same_rows(before, upload.id), before.bears_out(upload)
  claim after.bears_out(upload)

  if upload.status is not :receiving {
    stays_whole(before, after, upload.id, upload.file, upload.status)
  }
}

pub proof fn stays_whole(
  before: State,
  after: State,
  id: Uuid,
  file: Declaration,
  verdict: Status,
) {
  require every block: Int {
    identical(after.blocks.row((id, block)), before.blocks.row((id, block)))
  }

  require before.has_whole_file(id, file, verdict)
  claim after.has_whole_file(id, file, verdict)

  prove every stored: File {
    if after.has_blocks_of(id, stored) { before.has_blocks_of(id, stored) }
  }
}
