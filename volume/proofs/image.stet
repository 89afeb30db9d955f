// Lemmas about an image's bytes, and the sources that its files stand for.

part of image

proof fn number_reads_back(bytes: [u8]) {
  claim if bytes.size >= 8 { bytes[..8] == number_bytes(bytes.load_le64(0)) }
  claim every n: Size {
    if number_bytes(n).is_prefix_of(bytes) { bytes.load_le64(0) == n }
  }
}

pub proof fn more_bytes_come_last(bytes: [u8], more: [u8], anchors: [Anchor]) {
  require are_inside(anchors, bytes.size)
  claim weave(bytes + more, anchors) == weave(bytes, anchors) + byte_cells(more)
}

proof fn next_file(files: [SavedFile], at: Int) {
  require 0 <= at < files.size
  claim files.flat_map(file => file.encoding())
    == files[..at].flat_map(file => file.encoding())
      + files[at].encoding()
      + files[at + 1..].flat_map(file => file.encoding())

  prove files == files[..at] + [files[at]] + files[at + 1..]
}

proof fn next_anchor(anchors: [Anchor], at: Int) {
  require 0 <= at < anchors.size
  claim anchors.flat_map(anchor => anchor.encoding())
    == anchors[..at].flat_map(anchor => anchor.encoding())
      + anchors[at].encoding()
      + anchors[at + 1..].flat_map(anchor => anchor.encoding())

  prove anchors == anchors[..at] + [anchors[at]] + anchors[at + 1..]
}

pub proof fn weave_keeps_counts(bytes: [u8], anchors: [Anchor]) {
  decreases anchors.size
  claim own_size(weave(bytes, anchors)) == bytes.size
  claim if anchors.size == 0 { is_plain(weave(bytes, anchors)) }
  claim every target: FileId {
    weave(bytes, anchors).has(:inclusion(target))
      == any anchor in anchors { anchor.target == target }
  }

  if anchors.last() is some(last) {
    weave_keeps_counts(bytes[..min(last.offset, bytes.size)], anchors[..anchors.size - 1])
  }
}
