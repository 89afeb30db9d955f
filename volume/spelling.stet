// The source that a list of extents spells, given the bytes of its file's log. This exists only for
// claims.

part proofs/spelling

import ./contents as model { Cell, byte_cells, expand, own_size, times_included }
import ./disk { Run }
import ./extent { Extent, inclusions_of, redirected, run_bytes, width_of }
import ./file_id { FileId }

pub spec fn are_in(extents: [Extent], log_bytes: [u8]) -> Bool {
  every extent in extents { extent.is_in(log_bytes) }
}

pub spec fn cells_of(extents: [Extent], log_bytes: [u8]) -> [Cell] {
  extents.flat_map(extent => extent.cells(log_bytes))
}

// Whether these extents, read from this log, make up this source.
pub spec fn spell(extents: [Extent], log_bytes: [u8], source: [Cell]) -> Bool {
  are_in(extents, log_bytes) and cells_of(extents, log_bytes) == source
}
