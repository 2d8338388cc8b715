// The stored data, and the rules that every change to it has to follow.
//
// A solver's rows aren't in these tables, since one packet can change them all. An upload's solved
// blocks and waiting packets say the same, and each of those is written just once. To save work,
// src/solver_keeper.stet keeps the rows in memory or in a file, but no packet is lost with those.
part proofs/state

import bitset { BitSet }
import json { Json }
import uuid { Uuid }
import server/saved_state { Tx }
import server/store
import ./declaration { Declaration }
import ./file_spec { File, mix_of_one, mixes_alike }
import ./packet { Packet, is_ascending }
import ./progress { Span, Status, are_apart, is_verdict_on }
import ./solver { Solver }

pub data Upload {
  id: Uuid,
  file: Declaration,
  status: Status = :receiving,
  solved: List<Span> = [],  // in blocks
  // How many packets have had each outcome. Only the useful ones are progress.
  useful: Size = 0,
  redundant: Size = 0,
  contradictory: Size = 0,
  malformed: Size = 0,
  damaged_lines: Size = 0,
}

// Returns whether a batch with another declaration may take the upload's name over. A useful packet
// rules that out even if it has made nothing readable, since it was answered for and can't be lost.
pub fn Upload.is_replaceable(self) -> Bool { @status is :receiving and @useful == 0 }

// Whether the upload shows this block as solved.
pub spec fn Upload.lists(self, block: Int) -> Bool {
  any span in @solved { span.from <= block < span.to }
}

// Whether the upload shows just this solver's progress.
pub spec fn Upload.matches(self, solver: Solver) -> Bool {
  solver.has_layout_of(@file)
    and @useful == solver.rank
    and (@status is :receiving or @useful == solver.block_count())
    and are_apart(@solved, solver.block_count())
    and every block in 0..solver.block_count() { @lists(block) == solver.determines(block) }
}

// A packet may name thousands of blocks. As lists, one upload's could take gigabytes to restore.
pub data StoredPacket { blocks: BitSet, data: List<u8> }

pub fn StoredPacket.of(packet: Packet) -> StoredPacket {
  claim result.is_form_of(packet)

  StoredPacket { blocks: packet.block_set(), data: packet.data }
}

pub fn StoredPacket.packet(self) -> Packet {
  claim @is_form_of(result) and is_ascending(result.blocks)

  Packet { blocks: @blocks.list().map(block => Int(block)), data: @data }
}

pub spec fn StoredPacket.is_form_of(self, packet: Packet) -> Bool {
  @data == packet.data and every block: Int { @blocks.has(block) == packet.blocks.has(block) }
}

pub spec fn StoredPacket.has_shape(self, block_count: Int, block_size: Int) -> Bool {
  @data.size == block_size and (any block: Int { @blocks.has(block) }) and every block: Int {
    if @blocks.has(block) { 0 <= block < block_count }
  }
}

pub spec fn StoredPacket.is_true_of(self, file: File, block_count: Size) -> Bool {
  every at in 0..@data.size { @data[at] == file.mix(@named(block_count), at, block_count) }
}

spec fn StoredPacket.named(self, block_count: Size) -> [Int] {
  claim every block in 0..block_count { result.has(block) == @blocks.has(block) }

  range_list(0, block_count).filter(block => @blocks.has(block))
}

// A packet that was left out, since it disagreed with the earlier ones.
pub data Contradiction is Json { received_at: Moment, blocks: List<Int> }

pub data Outgoing { id: Uuid, file: Declaration }

pub data Removal { name: Text, file: Declaration, at: MonotonicTime }

pub data UploadsById { id: store.Index<Uuid> }

pub UploadsById is store.Indexes<Text, Upload> {
  fn add_keys(edit self, _name: Text, upload: Upload) { @id.add(upload.id) }
}

pub data OutgoingById { id: store.Index<Uuid> }

pub OutgoingById is store.Indexes<Text, Outgoing> {
  fn add_keys(edit self, _name: Text, outgoing: Outgoing) { @id.add(outgoing.id) }
}

pub type State {
  pub uploads: store.Table<Text, Upload, store.InMemory, UploadsById> = store.Table(),  // by name
  // by name
  pub outgoing: store.Table<Text, Outgoing, store.InMemory, OutgoingById> = store.Table(),
  // By the id of an upload or an outgoing file, and the block's number.
  pub blocks: store.Table<(Uuid, Int), List<u8>, store.OnDisk> = store.Table(),
  // The useful packets that named an unsolved block, by the upload's id and in order of arrival.
  pub waiting: store.Table<(Uuid, Int), StoredPacket, store.OnDisk> = store.Table(),
  // By the upload's id and in order of arrival.
  pub contradictions: store.Table<(Uuid, Int), Contradiction, store.OnDisk> = store.Table(),
  // The uploads that were removed lately, in order. No open body outlives the process.
  pub removals: store.Table<Int, Removal, store.Unsaved> = store.Table(),
}

pub State is store.Tables

// Whether each block that's stored under this id is the file's.
pub spec fn State.has_blocks_of(self, id: Uuid, file: File) -> Bool {
  every block: Int {
    if @blocks.row((id, block)) is some(bytes) { file.has_block(block, bytes) }
  }
}

// Whether each packet that's waiting for this upload is true of the file.
pub spec fn State.has_packets_of(self, upload: Upload, file: File) -> Bool {
  every number: Int {
    if @waiting.row((upload.id, number)) is some(packet) {
      packet.is_true_of(file, upload.file.block_count())
    }
  }
}

// Whether the upload's rows say just what this solver knows. Its solved blocks are stored, and no
// others, and with the waiting packets they allow the same files as it does.
pub spec fn State.holds(self, upload: Upload, solver: Solver) -> Bool {
  upload.matches(solver)
    and (every block: Int {
      @blocks.row((upload.id, block)) == solver.solved_block(block)
    })
    and (every number: Int {
      if @waiting.row((upload.id, number)) is some(packet) {
        packet.has_shape(solver.block_count(), solver.block_size)
      }
    })
    and every file: File {
      solver.allows(file) == (solver.has_blocks_of(file) and @has_packets_of(upload, file))
    }
}

// Whether an upload's spans and verdict are true of its stored blocks. Without a useful packet it
// has no rows, so none is lost if its name is taken over.
pub spec fn State.bears_out(self, upload: Upload) -> Bool {
  are_apart(upload.solved, upload.file.block_count())
    and (upload.status is :receiving) == (upload.useful < upload.file.block_count())
    and (if upload.useful == 0 { @has_no_rows_under(upload.id) })
    and (every block: Int {
      if @blocks.row((upload.id, block)) is some(bytes) {
        upload.lists(block) and bytes.size == upload.file.block_size
      } else {
        not upload.lists(block)
      }
    })
    and if upload.status is not :receiving {
      @has_whole_file(upload.id, upload.file, upload.status)
        and every number: Int { @waiting.row((upload.id, number)) is none }
    }
}

// Whether all of a file's blocks are stored under this id, and deserve this verdict.
pub spec fn State.has_whole_file(self, id: Uuid, file: Declaration, verdict: Status) -> Bool {
  (every block in 0..file.block_count() {
    @blocks.row((id, block)) is some(bytes) and bytes.size == file.block_size
  })
    and every stored: File {
      if @has_blocks_of(id, stored) { is_verdict_on(verdict, stored, file) }
    }
}

pub spec fn State.is_valid(self) -> Bool {
  (every name: Text {
    if @uploads.row(name) is some(upload) { @bears_out(upload) }
  })
    and (every name: Text {
      if @outgoing.row(name) is some(offer) { @has_whole_file(offer.id, offer.file, :complete) }
    })
    and @has_distinct_ids()
}

pub spec fn State.has_distinct_ids(self) -> Bool {
  every a: Text {
    every b: Text {
      (if @uploads.row(a) is some(x) and @uploads.row(b) is some(y) and x.id == y.id { a == b })
        and (if @outgoing.row(a) is some(x) and @outgoing.row(b) is some(y) and x.id == y.id {
          a == b
        })
        and if @uploads.row(a) is some(x) and @outgoing.row(b) is some(y) { x.id != y.id }
    }
  }
}

pub proof fn new_state_is_valid() { claim State {}.is_valid() }

// Returns true if no file has this id, and no row is under it.
pub fn State.is_unused(self, id: Uuid) -> Bool {
  claim if result { @has_no_rows_under(id) }
  claim if result {
    every name: Text {
      @uploads.row(name)?.id != id and @outgoing.row(name)?.id != id
    }
  }

  @uploads.count_by(it => it.id, id) == 0
    and @outgoing.count_by(it => it.id, id) == 0
    and @blocks.count_under(id) == 0
    and @waiting.count_under(id) == 0
}

pub spec fn State.has_no_rows_under(self, id: Uuid) -> Bool {
  every n: Int {
    @blocks.row((id, n)) is none and @waiting.row((id, n)) is none
  }
}

// Whether the blocks and waiting packets under this id are as they were.
pub spec fn State.has_same_rows(self, before: State, id: Uuid) -> Bool {
  every n: Int {
    identical(@blocks.row((id, n)), before.blocks.row((id, n)))
      and identical(@waiting.row((id, n)), before.waiting.row((id, n)))
  }
}

// Whether each name that's still in use has kept what was known under it. The cache of solvers
// relies on the last part: an upload's rows only change when it gains a useful packet.
pub spec fn State.keeps_packets_of(self, before: State) -> Bool {
  every name: Text {
    if before.uploads.row(name) is some(was) and @uploads.row(name) is some(now) {
      (every n: Int {
        (if before.blocks.row((was.id, n)) is some(bytes) { @blocks.row((now.id, n)) == bytes })
          and if now.status is :receiving and before.waiting.row((was.id, n)) is some(packet) {
            identical(@waiting.row((now.id, n)), some(packet))
          }
      }) and if now.useful == was.useful { @has_same_rows(before, was.id) }
    }
  }
}

// A cached solver stays right through any change that gives its upload no useful packet.
pub proof fn cached_solver_stays_right(
  before: State,
  after: State,
  name: Str,
  was: Upload,
  now: Upload,
  solver: Solver,
) {
  require before.is_valid(), after.is_valid(), after.keeps_packets_of(before)
  require before.uploads.row(name) == was, after.uploads.row(name) == now
  require now.id == was.id, now.file == was.file, now.useful == was.useful
  require before.holds(was, solver)
  claim after.holds(now, solver)
}

pub const database = saved_state.Database<State>.new()

pub State is saved_state.Stored {
  fn rules(before: State, after: State, edit tx: Tx) {
    State { uploads, outgoing: _, blocks, waiting: _, contradictions: _, removals: _ } = after

    only_advances = uploads.all_changes(before.uploads, (_, old_upload, new_upload) => {
      was = old_upload else return true
      now = new_upload else return true
      if now.file != was.file {
        return was.status is :receiving and was.useful == 0 and now.id != was.id
      }

      now.id == was.id
        and now.useful >= was.useful
        and (was.status is :receiving or now.status == was.status)
    })

    kept_only_advances = tx.keeps_rule(
      "an upload keeps its progress and verdict, and the declaration behind them",
      only_advances,
    )
    proved require kept_only_advances

    judged_on_time = uploads.all_changes(before.uploads, (_, _, new_upload) => {
      upload = new_upload else return true
      (upload.status is :receiving) == (upload.useful < upload.file.block_count())
    })

    kept_judged_on_time =
      tx.keeps_rule("an upload is judged just when it needs no more packets", judged_on_time)
    proved require kept_judged_on_time

    is_fixed = blocks.all_changes(before.blocks, (_, was, now) => was is none or now is none)
    kept_is_fixed = tx.keeps_rule("a stored block never changes", is_fixed)
    proved require kept_is_fixed

    // These are proved of every change, and never run, since they would have to read whole files.
    if not tx.skips_proof {
      proved require if before.is_valid() { after.is_valid() }
      proved require if before.is_valid() { after.keeps_packets_of(before) }
    }
  }
}
