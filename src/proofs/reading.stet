// From blocks to ranges of bytes.
part of reading

proof fn range_is_in_one_span(upload: Upload, range: Span) {
  require range.from < range.to, are_apart(upload.solved, upload.file.block_count())
  require every at in range.from..range.to { upload.lists(at / upload.file.block_size) }
  claim any span in upload.solved {
    span.from * upload.file.block_size <= range.from
      and range.to <= span.to * upload.file.block_size
  }

  size = upload.file.block_size
  first = range.from / size
  last = (range.to - 1) / size
  prove every block in first..=last { upload.lists(block) } by {
    at = max(block * size, range.from)
    prove range.from <= at < range.to and at / size == block
  }

  run_is_in_one_span(upload.solved, upload.file.block_count(), first, last)
}

proof fn whole_file_is_declared(state: State, upload: Upload, bytes: [u8]) {
  require state.bears_out(upload), upload.status is :complete
  require are_stored(bytes, state, upload, Span { from: 0, to: upload.file.length })
  claim bytes.size == upload.file.length and is_declared(bytes, upload.file)

  count = upload.file.block_count()
  stored = File {
    blocks: range_list(0, count).map(block => state.blocks.row((upload.id, block)) else []),
  }

  prove state.has_blocks_of(upload.id, stored)
  prove is_verdict_on(:complete, stored, upload.file)
}
