// A file's block map, which says what the file is made of, and the offset table that indexes it.

part compacting, cutting, map_terms, proofs/block_map

import ./contents as model { Cell, Contents }
import ./disk { Disk, Log, Run }
import ./extent { Extent, inclusions_of, redirected, run_bytes, width_of }
import ./file_id { FileId }
import ./joining { extend_joined, push_joined }
import ./spelling { are_in, cells_of, spell }

pub type BlockMap {
  pub readonly extents: List<Extent>,

  // The offset table: where each extent ends in the expanded file. It holds only the entries that
  // are up to date, so it may stop short of the last extent.
  pub readonly ends: List<Int> = [],

  // The table stops where it does because the next end was found not to fit in an Int.
  pub readonly is_too_large: Bool = false,
}
  claim if @is_too_large { @ends.size < @extents.size }
  claim @ends.is_sorted() and @ends.size <= @extents.size and every end in @ends { end >= 0 }
  claim every index, end in @ends {
    if @extents[index] is :run(run) { end == end_before(@ends, index) + run.size }
  }

// What's known of a file's size, which is also the state of its offset table.
pub type Measurement =
  // The table stops short, and is filled when it's next needed. No other table counts on this file.
  | unmeasured
  // The table is complete, and the file has this size.
  | fits(Int)
  // The table can't be completed, since the file's size doesn't fit in an Int.
  | too_large

pub fn BlockMap.new(take extents: List<Extent> = []) -> BlockMap { BlockMap { extents } }

pub fn BlockMap.measurement(self) -> Measurement {
  claim if result is :fits(size) { @known_size() == size } else { @known_size() is none }

  if @is_too_large { return :too_large }
  if @ends.size < @extents.size { :unmeasured } else { :fits(@start_of(@ends.size)) }
}

// The size of the expanded file.
pub fn BlockMap.size(self) -> Int {
  require @measurement() is :fits(_)

  @start_of(@extents.size)
}

// Marks the offset table for recalculation, by forgetting all of it. That leaves the file
// unmeasured, unless it has no extents to measure.
pub fn BlockMap.clear_table(edit self) {
  @ends.clear()
  @is_too_large = false
}

// How many of the count bytes from an offset come before the file's end.
pub fn BlockMap.available(self, offset: Int, count: Int) -> Int {
  require @measurement() is :fits(_), offset >= 0

  if offset >= @size() { 0 } else { min(count, @size() - offset) }
}

pub fn BlockMap.start_of(self, index: Int) -> Int {
  require 0 <= index <= @ends.size

  if index == 0 { 0 } else { @ends[index - 1] }
}

// Returns the index of the extent that holds the byte at an offset, or the number of extents if the
// file ends before that byte.
pub fn BlockMap.seek(self, offset: Int) -> Int {
  claim 0 <= result <= @ends.size
  claim every index, end in @ends { (index < result) == (end <= offset) }

  @ends.partition_point(end => end <= offset)
}

// The first extent that the offset table lacks.
pub fn BlockMap.next_to_measure(self) -> Extent {
  require @measurement() == :unmeasured

  @extents[@ends.size]
}

// Given that extent's size, adds it to the offset table, or else records that the file is too
// large.
pub fn BlockMap.measure_next(edit self, next: Measurement) {
  spec start = end_before(old @ends, old @ends.size)

  proved require @measurement() == :unmeasured and next != :unmeasured
  proved require if next is :fits(size) { size >= 0 }
  proved require if @next_to_measure() is :run(run) { next == :fits(run.size) }

  claim @extents == old @extents
  claim if next is :fits(size) and start + size <= Int.max_value() {
    @ends == old @ends + [start + size] and not @is_too_large
  } else {
    @ends == old @ends and @is_too_large
  }

  if next is :fits(size) and @start_of(@ends.size).checked_add(size) is some(end) {
    @ends.push(end)
  } else {
    @is_too_large = true
  }
}

// Takes out every inclusion of a file, and returns them. If there were any, it clears the table.
pub fn BlockMap.exclude(edit self, target: FileId) -> List<Extent> {
  claim result == (old @extents).filter(extent => extent == :inclusion(target))
  claim @extents == (old @extents).filter(extent => extent != :inclusion(target))
  claim run_bytes(result) == 0 and run_bytes(@extents) == run_bytes(old @extents)
  claim every file: FileId {
    inclusions_of(@extents, file) + inclusions_of(result, file) == inclusions_of(old @extents, file)
  }

  claim if result.is_empty() { identical(self, old self) } else { @is_cleared() }

  removed = @extents.filter(extent => extent == :inclusion(target))
  if not removed.is_empty() { @clear_table() }
  @extents.retain(extent => extent != :inclusion(target))
  removed
}

// Turns every inclusion of one file into an inclusion of another. The offset table stays as it is.
pub fn BlockMap.redirect(edit self, from: FileId, to: FileId) {
  claim @extents == redirected(old @extents, from, to) and @has_table_of(old self)

  for edit extent in @extents {
    if extent == :inclusion(from) { extent = :inclusion(to) }
  }
}
