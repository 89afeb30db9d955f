// Lemmas about what a list of extents spells.

part of spelling

pub proof fn longer_log_keeps(extents: [Extent], earlier_bytes: [u8], log_bytes: [u8]) {
  require earlier_bytes.is_prefix_of(log_bytes)
  claim if are_in(extents, earlier_bytes) {
    spell(extents, log_bytes, cells_of(extents, earlier_bytes))
  }
}

pub proof fn spellings_join(a: [Extent], b: [Extent], log_bytes: [u8]) {
  claim are_in(a + b, log_bytes) == (are_in(a, log_bytes) and are_in(b, log_bytes))
  claim cells_of(a + b, log_bytes) == cells_of(a, log_bytes) + cells_of(b, log_bytes)
}

pub proof fn three_spellings_join(a: [Extent], b: [Extent], c: [Extent], log_bytes: [u8]) {
  claim are_in(a + b + c, log_bytes)
    == (are_in(a, log_bytes) and are_in(b, log_bytes) and are_in(c, log_bytes))
  claim cells_of(a + b + c, log_bytes)
    == cells_of(a, log_bytes) + cells_of(b, log_bytes) + cells_of(c, log_bytes)
}

// Extents that were added to a log can go between those that it had before.
pub proof fn splice_is_spelled(
  head: [Extent],
  added: [Extent],
  tail: [Extent],
  earlier_bytes: [u8],
  log_bytes: [u8],
) {
  require earlier_bytes.is_prefix_of(log_bytes)
    and are_in(head, earlier_bytes)
    and are_in(added, log_bytes)
    and are_in(tail, earlier_bytes)
  claim spell(
    head + added + tail,
    log_bytes,
    cells_of(head, earlier_bytes) + cells_of(added, log_bytes) + cells_of(tail, earlier_bytes),
  )

  longer_log_keeps(head, earlier_bytes, log_bytes)
  longer_log_keeps(tail, earlier_bytes, log_bytes)  // The same holds on both sides.
}

pub proof fn next_extent(extents: [Extent], at: Int, log_bytes: [u8]) {
  require 0 <= at < extents.size
  claim cells_of(extents[..at + 1], log_bytes)
    == cells_of(extents[..at], log_bytes) + extents[at].cells(log_bytes)
}

pub proof fn run_splits(run: Run, low: Int, high: Int, log_bytes: [u8]) {
  require 0 <= low <= high <= run.size, run.is_in(log_bytes), log_bytes.size <= Size.max_items()
  claim byte_cells(run.bytes(log_bytes))
    == byte_cells(run.part(0, low).bytes(log_bytes))
      + byte_cells(run.part(low, high).bytes(log_bytes))
      + byte_cells(run.part(high, run.size).bytes(log_bytes))
}

pub proof fn excluding_keeps_the_rest(extents: [Extent], target: FileId, log_bytes: [u8]) {
  claim cells_of(extents.filter(extent => extent != :inclusion(target)), log_bytes)
    == cells_of(extents, log_bytes).filter(cell => cell != :inclusion(target))

  if extents.last() is some(last) {
    excluding_keeps_the_rest(extents[..extents.size - 1], target, log_bytes)
    prove last.cells(log_bytes).filter(cell => cell != :inclusion(target))
      == if last == :inclusion(target) { [] } else { last.cells(log_bytes) }
  }
}

pub proof fn redirecting_keeps_the_rest(
  extents: [Extent],
  from: FileId,
  to: FileId,
  log_bytes: [u8],
) {
  claim cells_of(redirected(extents, from, to), log_bytes)
    == model.redirected(cells_of(extents, log_bytes), from, to)

  if extents.last() is some(last) {
    redirecting_keeps_the_rest(extents[..extents.size - 1], from, to, log_bytes)
    prove model.redirected(last.cells(log_bytes), from, to)
      == if last == :inclusion(from) { [Cell.inclusion(to)] } else { last.cells(log_bytes) }
  }
}

pub proof fn counts_agree(extents: [Extent], log_bytes: [u8]) {
  require are_in(extents, log_bytes)
  claim run_bytes(extents) == own_size(cells_of(extents, log_bytes))
  claim every target: FileId {
    inclusions_of(extents, target) == times_included(cells_of(extents, log_bytes), target)
  }

  if extents.last() is some(last) { counts_agree(extents[..extents.size - 1], log_bytes) }
}

pub proof fn inclusions_agree(extents: [Extent], log_bytes: [u8]) {
  require are_in(extents, log_bytes)
  claim every target: FileId {
    extents.has(:inclusion(target)) == (times_included(cells_of(extents, log_bytes), target) > 0)
  }
}

pub proof fn widths_agree(extents: [Extent], log_bytes: [u8], documents: [[u8]]) {
  require are_in(extents, log_bytes)
  claim width_of(extents, documents) == expand(cells_of(extents, log_bytes), documents).size

  if extents.last() is some(last) {
    widths_agree(extents[..extents.size - 1], log_bytes, documents)
    if last is :run(run) {
      model.bytes_expand_to_themselves(run.bytes(log_bytes), documents)
    }
  }
}
