// What the files hold, in the spec's terms. It has no disk, offset tables or back references, and
// exists only for claims.

import ./block_map { FileId }

// A file's source is the list of its own bytes and its inclusions.
pub spec type Cell = byte(u8) | inclusion(FileId)

pub spec fn byte_cells(bytes: [u8]) -> [Cell] { bytes.map(byte => Cell.byte(byte)) }

pub spec type Contents { pub readonly sources: List<List<Cell>> }

pub spec fn Contents.empty() -> Contents { Contents { sources: [] } }

pub spec fn Contents.with_empty_file(self) -> Contents { Contents { sources: @sources + [[]] } }

pub spec fn Contents.with_source(self, file: Int, source: [Cell]) -> Contents {
  require 0 <= file < @sources.size

  Contents { sources: @sources.with_item_at(file, source) }
}
