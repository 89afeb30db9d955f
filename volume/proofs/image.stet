// Lemmas about an image's bytes, and the sources that its files stand for.

part of image

pub proof fn more_bytes_come_last(bytes: [u8], more: [u8], anchors: [Anchor]) {
  require are_inside(anchors, bytes.size)
  claim weave(bytes + more, anchors) == weave(bytes, anchors) + byte_cells(more)
}

pub proof fn weave_keeps_counts(bytes: [u8], anchors: [Anchor]) {
  decreases anchors.size
  claim own_size(weave(bytes, anchors)) == bytes.size
  claim if anchors.size == 0 { is_plain(weave(bytes, anchors)) }
  claim every target: FileId {
    weave(bytes, anchors).has(:inclusion(target))
      == any anchor in anchors { anchor.target == target }
  }

  if anchors.last() is some(last) {
    weave_keeps_counts(bytes[..min(last.offset, bytes.size)], anchors[..anchors.size - 1])
  }
}
