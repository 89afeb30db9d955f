// What the files hold, in the spec's terms. It has no disk, offset tables or back references, and
// exists only for claims.

import ./block_map { FileId }

// A file's source is the list of its own bytes and its inclusions.
pub spec type Cell = byte(u8) | inclusion(FileId)

pub spec fn byte_cells(bytes: [u8]) -> [Cell] { bytes.map(byte => Cell.byte(byte)) }

pub spec fn times_included(source: [Cell], file: FileId) -> Int {
  source.count(cell => cell == :inclusion(file))
}

// How many of a source's cells are bytes of its own.
pub spec fn own_size(source: [Cell]) -> Int { source.count(cell => cell is :byte(_)) }

pub spec type Contents { pub readonly sources: List<List<Cell>> }

pub spec fn Contents.empty() -> Contents { Contents { sources: [] } }

pub spec fn Contents.own_size(self) -> Int { @sources.sum(source => own_size(source)) }

pub spec fn Contents.with_empty_file(self) -> Contents { Contents { sources: @sources + [[]] } }

pub spec fn Contents.with_source(self, file: Int, source: [Cell]) -> Contents {
  require 0 <= file < @sources.size

  Contents { sources: @sources.with_item_at(file, source) }
}

pub proof fn counts_join(a: [Cell], b: [Cell]) {
  claim own_size(a + b) == own_size(a) + own_size(b)
  claim every file: FileId {
    times_included(a + b, file) == times_included(a, file) + times_included(b, file)
  }
}

pub proof fn three_counts_join(a: [Cell], b: [Cell], c: [Cell]) {
  claim own_size(a + b + c) == own_size(a) + own_size(b) + own_size(c)
  claim every file: FileId {
    times_included(a + b + c, file)
      == times_included(a, file) + times_included(b, file) + times_included(c, file)
  }

  counts_join(a, b)
  counts_join(a + b, c)
}
