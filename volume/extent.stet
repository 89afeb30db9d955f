// The pieces that a file is made of, and ways to add them up.

import ./contents { Cell, byte_cells }
import ./disk { Run }
import ./file_id { FileId }

pub type Extent = run(Run) | inclusion(FileId)

// The bytes that these extents take up on the disk.
pub fn stored_size(extents: [Extent]) -> Size {
  proved require run_bytes(extents) <= Size.max_items()

  claim result == run_bytes(extents)

  var total = 0
  for extent in extents {
    if extent is :run(run) { total += run.size }
  }

  total
}

// The file that each inclusion among these extents refers to.
pub fn targets_of(extents: [Extent]) -> List<FileId> {
  claim every target: FileId { result.count_of(target) == inclusions_of(extents, target) }

  extents.filter_map(extent => if extent is :inclusion(target) { target } else { none })
}

pub spec fn run_bytes(extents: [Extent]) -> Int {
  extents.sum(extent => if extent is :run(run) { run.size } else { 0 })
}

pub spec fn inclusions_of(extents: [Extent], target: FileId) -> Int {
  extents.count(extent => extent == :inclusion(target))
}

pub spec fn redirected(extents: [Extent], from: FileId, to: FileId) -> [Extent] {
  extents.map(extent => if extent == :inclusion(from) { Extent.inclusion(to) } else { extent })
}

pub spec fn Extent.is_in(self, log_bytes: [u8]) -> Bool {
  if self is :run(run) { run.is_in(log_bytes) }
}

pub spec fn Extent.cells(self, log_bytes: [u8]) -> [Cell] {
  match self {
    :run(run) => byte_cells(run.bytes(log_bytes))
    :inclusion(target) => [:inclusion(target)]
  }
}

// How many bytes a reader sees.
pub spec fn Extent.width(self, documents: [[u8]]) -> Int {
  match self {
    :run(run) => run.size
    :inclusion(target) => (documents.get(target) else []).size
  }
}

pub spec fn width_of(extents: [Extent], documents: [[u8]]) -> Int {
  claim result >= 0

  extents.sum(extent => extent.width(documents))
}
