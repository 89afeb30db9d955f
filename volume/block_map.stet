// A file's block map, which says what the file is made of, and the offset table that indexes it.

import ./disk { Run }

// A file's position in each of the volume's lists. It's reused after the file is destroyed.
pub type FileId = u32

pub type Extent = run(Run) | inclusion(FileId)

pub type BlockMap {
  pub readonly extents: List<Extent>,

  // The offset table: where each extent ends in the expanded file. It holds only the entries that
  // are up to date, so the map is stale when this is shorter than extents.
  pub readonly ends: List<Int> = [],
}

pub fn BlockMap.new(take extents: List<Extent> = []) -> BlockMap { BlockMap { extents } }

pub fn BlockMap.is_stale(self) -> Bool { @ends.size < @extents.size }

// The size of the expanded file.
pub fn BlockMap.size(self) -> Int {
  require not @is_stale()

  @start_of(@extents.size)
}

pub fn BlockMap.start_of(self, index: Int) -> Int {
  if index == 0 { 0 } else { @ends[index - 1] }
}

// Returns the index of the extent that holds the byte at an offset, or the number of extents if the
// file ends before that byte.
pub fn BlockMap.seek(self, offset: Int) -> Int { @ends.partition_point(end => end <= offset) }

// Adds the next extent to the offset table.
pub fn BlockMap.measure_next(edit self, size: Int) {
  require @is_stale(), size >= 0

  @ends.push(@start_of(@ends.size) + size)
}

// The bytes that these extents take up on the disk.
pub fn stored_size(extents: [Extent]) -> Size {
  extents.sum(extent => if extent is :run(run) { run.size } else { 0 })
}
