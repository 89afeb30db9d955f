// A file's block map, which says what the file is made of, and the offset table that indexes it.

import ./disk { Run }

// A file's position in each of the volume's lists. It's reused after the file is destroyed.
pub type FileId = u32

pub type Extent = run(Run) | inclusion(FileId)

pub type BlockMap {
  pub readonly extents: List<Extent>,

  // The offset table: where each extent ends in the expanded file. It holds only the entries that
  // are up to date, so the map is stale when this is shorter than extents.
  pub readonly ends: List<Int> = [],
}
  claim @ends.is_sorted()

// What taking a range of bytes out of a file would do to its map.
pub data Cut {
  // The range touches the extents first..last.
  first: Int,
  last: Int,

  // What's inside the range, and what's left of a run that straddles its start or its end.
  removed: List<Extent> = [],
  head: Run? = none,
  tail: Run? = none,
}

// A range starts or ends in the middle of an inclusion.
pub data SplitInclusion { target: FileId }

pub fn BlockMap.new(take extents: List<Extent> = []) -> BlockMap { BlockMap { extents } }

pub fn BlockMap.is_stale(self) -> Bool { @ends.size < @extents.size }

// Marks the whole offset table for recalculation, and says whether it had been up to date.
pub fn BlockMap.mark_stale(edit self) -> Bool {
  was_current = not @is_stale()
  @ends.clear()
  was_current
}

// The size of the expanded file.
pub fn BlockMap.size(self) -> Int {
  require not @is_stale()

  @start_of(@extents.size)
}

// How many of the count bytes from an offset come before the file's end.
pub fn BlockMap.available(self, offset: Int, count: Int) -> Int {
  if offset >= @size() { 0 } else { min(count, @size() - offset) }
}

pub fn BlockMap.start_of(self, index: Int) -> Int {
  if index == 0 { 0 } else { @ends[index - 1] }
}

// Returns the index of the extent that holds the byte at an offset, or the number of extents if the
// file ends before that byte.
pub fn BlockMap.seek(self, offset: Int) -> Int {
  claim 0 <= result <= @ends.size
  claim every index, end in @ends { (index < result) == (end <= offset) }

  @ends.partition_point(end => end <= offset)
}

// The first extent that a stale offset table lacks.
pub fn BlockMap.next_to_measure(self) -> Extent { @extents[@ends.size] }

// Adds that extent to the offset table and returns its end, unless that doesn't fit in an Int.
pub fn BlockMap.measure_next(edit self, size: Int) -> Int? {
  require @is_stale(), size >= 0

  end = try @start_of(@ends.size).checked_add(size)
  @ends.push(end)
  end
}

// An empty inclusion is part of the cut only if it's strictly inside the range.
pub fn BlockMap.plan_cut(self, start: Int, end: Int) -> Cut fails SplitInclusion {
  require not @is_stale(), 0 <= start <= end <= @size()

  first = @seek(start)
  var cut = Cut { first, last: first }
  while @start_of(cut.last) < end {
    base = @start_of(cut.last)
    size = @ends[cut.last] - base
    (low, high) = (max(start - base, 0), min(end - base, size))
    match @extents[cut.last] {
      :run(run) => {
        if low > 0 { cut.head = run.part(0, low) }
        if high < size { cut.tail = run.part(high, size) }
        cut.removed.push(:run(run.part(low, high)))
      }
      :inclusion(target) => {
        if low > 0 or high < size { fail SplitInclusion { target } }
        cut.removed.push(:inclusion(target))
      }
    }

    cut.last += 1
  }

  cut
}

// Makes a cut and puts other extents in its place. The runs around it are offered to join, so that
// small edits don't splinter the map. The offset table is stale from there on.
pub fn BlockMap.splice(edit self, cut: Cut, added: [Extent], join: fn(Run, Run) -> Run?) {
  (first, last) = (max(cut.first - 1, 0), min(cut.last + 1, @extents.size))
  var patch = copy @extents[first..cut.first]
  if cut.head is some(run) { push_joined(edit patch, :run(run), join) }
  for extent in added { push_joined(edit patch, extent, join) }
  if cut.tail is some(run) { push_joined(edit patch, :run(run), join) }
  if cut.last < last { push_joined(edit patch, @extents[cut.last], join) }
  @extents.replace_range(first, last, patch)
  @ends.truncate(first)
}

// Takes out every inclusion of a file, and returns them. If there were any, the map becomes stale.
pub fn BlockMap.exclude(edit self, target: FileId) -> List<Extent> {
  removed = @extents.filter(extent => extent == :inclusion(target))
  @extents.retain(extent => extent != :inclusion(target))
  if not removed.is_empty() { @ends.clear() }
  removed
}

// Moves each run, and joins those that end up next to each other. A map that's up to date stays so.
pub fn BlockMap.move_runs(edit self, move: fn(Run) -> Run) {
  old_ends = @ends.take()
  for index, extent in @extents.take() {
    invariant every end in @ends {
      every later in index..old_ends.size { end <= old_ends[later] }
    }

    moved = if extent is :run(run) { Extent.run(move(run)) } else { extent }
    push_joined(edit @extents, moved, (left, right) => left.followed_by(right))
    @ends.truncate(@extents.size - 1)
    if old_ends.get(index) is some(end) { @ends.push(end) }
  }
}

// Adds an extent to a list. A run that follows another is merged with it, if join can do that.
fn push_joined(edit extents: List<Extent>, next: Extent, join: fn(Run, Run) -> Run?) {
  if next is :run(right)
      and extents.last() is some(:run(left))
      and join(left, right) is some(both) {
    extents[extents.size - 1] = :run(both)
  } else {
    extents.push(next)
  }
}

// The bytes that these extents take up on the disk.
pub fn stored_size(extents: [Extent]) -> Size {
  extents.sum(extent => if extent is :run(run) { run.size } else { 0 })
}

// The file that each inclusion among these extents refers to.
pub fn targets_of(extents: [Extent]) -> List<FileId> {
  extents.filter_map(extent => if extent is :inclusion(target) { target } else { none })
}
