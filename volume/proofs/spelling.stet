// Lemmas about what a list of extents spells.

part of spelling

pub proof fn longer_log_keeps(extents: [Extent], log: [u8], longer: [u8]) {
  require log.is_prefix_of(longer)
  claim if are_in(extents, log) { spell(extents, longer, cells_of(extents, log)) }
}

pub proof fn spellings_join(a: [Extent], b: [Extent], log: [u8]) {
  claim are_in(a + b, log) == (are_in(a, log) and are_in(b, log))
  claim cells_of(a + b, log) == cells_of(a, log) + cells_of(b, log)
}

pub proof fn three_spellings_join(a: [Extent], b: [Extent], c: [Extent], log: [u8]) {
  claim are_in(a + b + c, log) == (are_in(a, log) and are_in(b, log) and are_in(c, log))
  claim cells_of(a + b + c, log) == cells_of(a, log) + cells_of(b, log) + cells_of(c, log)
}

// Extents that were added to a log can go between those that it had before.
pub proof fn splice_is_spelled(
  head: [Extent],
  added: [Extent],
  tail: [Extent],
  log: [u8],
  longer: [u8],
) {
  require log.is_prefix_of(longer)
    and are_in(head, log)
    and are_in(added, longer)
    and are_in(tail, log)
  claim spell(
    head + added + tail,
    longer,
    cells_of(head, log) + cells_of(added, longer) + cells_of(tail, log),
  )

  longer_log_keeps(head, log, longer)
  longer_log_keeps(tail, log, longer)
  three_spellings_join(head, added, tail, longer)
}

pub proof fn next_extent(extents: [Extent], at: Int, log: [u8]) {
  require 0 <= at < extents.size
  claim cells_of(extents[..at + 1], log) == cells_of(extents[..at], log) + extents[at].cells(log)
}

pub proof fn run_splits(run: Run, low: Int, high: Int, log: [u8]) {
  require 0 <= low <= high <= run.size, run.is_in(log), log.size <= Size.max_items()
  claim byte_cells(run.bytes(log))
    == byte_cells(run.part(0, low).bytes(log))
      + byte_cells(run.part(low, high).bytes(log))
      + byte_cells(run.part(high, run.size).bytes(log))
}

pub proof fn excluding_keeps_the_rest(extents: [Extent], target: FileId, log: [u8]) {
  claim cells_of(extents.filter(extent => extent != :inclusion(target)), log)
    == cells_of(extents, log).filter(cell => cell != :inclusion(target))

  if extents.last() is some(last) {
    excluding_keeps_the_rest(extents[..extents.size - 1], target, log)
    prove last.cells(log).filter(cell => cell != :inclusion(target))
      == if last == :inclusion(target) { [] } else { last.cells(log) }
  }
}

pub proof fn redirecting_keeps_the_rest(extents: [Extent], from: FileId, to: FileId, log: [u8]) {
  claim cells_of(redirected(extents, from, to), log)
    == model.redirected(cells_of(extents, log), from, to)

  if extents.last() is some(last) {
    redirecting_keeps_the_rest(extents[..extents.size - 1], from, to, log)
    prove model.redirected(last.cells(log), from, to)
      == if last == :inclusion(from) { [Cell.inclusion(to)] } else { last.cells(log) }
  }
}

pub proof fn counts_agree(extents: [Extent], log: [u8]) {
  require are_in(extents, log)
  claim run_bytes(extents) == own_size(cells_of(extents, log))
  claim every target: FileId {
    inclusions_of(extents, target) == times_included(cells_of(extents, log), target)
  }

  if extents.last() is some(last) { counts_agree(extents[..extents.size - 1], log) }
}

pub proof fn inclusions_agree(extents: [Extent], log: [u8]) {
  require are_in(extents, log)
  claim every target: FileId {
    extents.has(:inclusion(target)) == (times_included(cells_of(extents, log), target) > 0)
  }
}

pub proof fn widths_agree(extents: [Extent], log: [u8], documents: [[u8]]) {
  require are_in(extents, log)
  claim width_of(extents, documents) == expand(cells_of(extents, log), documents).size

  if extents.last() is some(last) {
    widths_agree(extents[..extents.size - 1], log, documents)
    if last is :run(run) { model.bytes_expand_to_themselves(run.bytes(log), documents) }
  }
}
