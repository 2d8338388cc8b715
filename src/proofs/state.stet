// Lemmas about stored packets, and about changes that keep the State valid.
part of state

pub proof fn forms_agree(stored: StoredPacket, packet: Packet, block_count: Size) {
  require stored.is_form_of(packet)
  claim every file: File {
    stored.is_true_of(file, block_count) == packet.is_true_of(file, block_count)
  } by {
    prove every at in 0..packet.data.size {
      file.mix(stored.named(block_count), at, block_count)
        == file.mix(packet.blocks, at, block_count)
    } by {
      mixes_alike(file, stored.named(block_count), file, packet.blocks, at, block_count)
    }
  }
}

pub proof fn gives_one_block(stored: StoredPacket, block: Size, block_count: Size) {
  require block < block_count, every n: Int { stored.blocks.has(n) == (n == block) }
  claim every file: File {
    stored.is_true_of(file, block_count) == file.has_block(block, stored.data)
  } by {
    prove every at in 0..stored.data.size {
      file.mix(stored.named(block_count), at, block_count) == file.byte(block, at)
    } by {
      mix_of_one(file, stored.named(block_count), block, at, block_count)
    }
  }
}

// A change to the rows of one file can't make any other invalid.
pub proof fn others_stay_valid(before: State, after: State, changed: Uuid) {
  require before.is_valid(), after.has_distinct_ids()
  require every id: Uuid {
    if id != changed { after.has_same_rows(before, id) }
  }

  require every name: Text {
    if after.uploads.row(name) is some(upload) {
      if upload.id == changed {
        after.bears_out(upload)
      } else {
        identical(before.uploads.row(name), some(upload))
      }
    }
  }

  require every name: Text {
    if after.outgoing.row(name) is some(offer) {
      if offer.id == changed {
        after.has_whole_file(offer.id, offer.file, :complete)
      } else {
        identical(before.outgoing.row(name), some(offer))
      }
    }
  }

  claim after.is_valid()
}
