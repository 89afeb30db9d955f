// A file's block map, which says what the file is made of, and the offset table that indexes it.

part proofs/block_map

import ./contents as model { Cell, Contents }
import ./disk { Disk, Log, Run }
import ./extent { Extent, inclusions_of, redirected, run_bytes, width_of }
import ./file_id { FileId }
import ./spelling { are_in, cells_of, spell }

// Moving an extent to a new log takes about as long as copying this many bytes.
const bytes_per_extent = 64

pub type BlockMap {
  pub readonly extents: List<Extent>,

  // The offset table: where each extent ends in the expanded file. It holds only the entries that
  // are up to date, so it may stop short of the last extent.
  pub readonly ends: List<Int> = [],

  // The table stops where it does because the next end was found not to fit in an Int.
  pub readonly is_too_large: Bool = false,
}
  claim if @is_too_large { @ends.size < @extents.size }
  claim @ends.is_sorted() and @ends.size <= @extents.size and every end in @ends { end >= 0 }
  claim every index, end in @ends {
    if @extents[index] is :run(run) { end == end_before(@ends, index) + run.size }
  }

// What's known of a file's size, which is also the state of its offset table.
pub type Measurement =
  // The table stops short, and is filled when it's next needed. No other table counts on this file.
  | unmeasured
  // The table is complete, and the file has this size.
  | fits(Int)
  // The table can't be completed, since the file's size doesn't fit in an Int.
  | too_large

pub spec fn end_before(ends: [Int], index: Int) -> Int { ends.get(index - 1) else 0 }

// What taking a range of bytes out of a file would do to its map.
pub data Cut {
  // The range touches the extents first..last.
  first: Int,
  last: Int,

  // What's inside the range, and what's left of a run that straddles its start or its end.
  removed: List<Extent> = [],
  head: Run? = none,
  tail: Run? = none,
}

// A range starts or ends in the middle of an inclusion.
pub data SplitInclusion { target: FileId }

pub fn BlockMap.new(take extents: List<Extent> = []) -> BlockMap { BlockMap { extents } }

pub fn BlockMap.measurement(self) -> Measurement {
  claim if result is :fits(size) { @known_size() == size } else { @known_size() is none }

  if @ends.size == @extents.size { return :fits(@start_of(@extents.size)) }
  if @is_too_large { :too_large } else { :unmeasured }
}

// The size of the expanded file.
pub fn BlockMap.size(self) -> Int {
  require @measurement() is :fits(_)

  @start_of(@extents.size)
}

// Marks the offset table for recalculation, by forgetting all of it. That leaves the file
// unmeasured, unless it has no extents to measure.
pub fn BlockMap.clear_table(edit self) {
  @ends.clear()
  @is_too_large = false
}

pub spec fn BlockMap.is_cleared(self) -> Bool { @ends.is_empty() and not @is_too_large }

// The size that the offset table gives, if it's complete.
pub spec fn BlockMap.known_size(self) -> Int? {
  if @ends.size < @extents.size { none } else { end_before(@ends, @ends.size) }
}

// Whether each inclusion in the offset table has the size that its file's own table gives, which
// is then complete, and a map that's too large still has its reason. Inclusions of the doubted
// files may have any size.
pub spec fn BlockMap.agrees_with(self, maps: [BlockMap], doubted: [FileId]) -> Bool {
  (not @is_too_large or @overflows_next(maps, doubted)) and every index, end in @ends {
    if @extents[index] is :inclusion(target) and not doubted.has(target) {
      target < maps.size and maps[target].known_size() == end - end_before(@ends, index)
    }
  }
}

pub spec fn BlockMap.overflows_next(self, maps: [BlockMap], doubted: [FileId]) -> Bool {
  room = Int.max_value() - end_before(@ends, @ends.size)
  next = @extents.get(@ends.size) else return false
  match next {
    :run(run) => run.size > room
    :inclusion(target) => doubted.has(target)
      or (target < maps.size
        and (maps[target].is_too_large
          or (maps[target].known_size() is some(size) and size > room)))
  }
}

// How many of the count bytes from an offset come before the file's end.
pub fn BlockMap.available(self, offset: Int, count: Int) -> Int {
  require @measurement() is :fits(_), offset >= 0

  if offset >= @size() { 0 } else { min(count, @size() - offset) }
}

pub fn BlockMap.start_of(self, index: Int) -> Int {
  require 0 <= index <= @ends.size

  if index == 0 { 0 } else { @ends[index - 1] }
}

// Returns the index of the extent that holds the byte at an offset, or the number of extents if the
// file ends before that byte.
pub fn BlockMap.seek(self, offset: Int) -> Int {
  claim 0 <= result <= @ends.size
  claim every index, end in @ends { (index < result) == (end <= offset) }

  @ends.partition_point(end => end <= offset)
}

// The first extent that the offset table lacks.
pub fn BlockMap.next_to_measure(self) -> Extent {
  require @measurement() == :unmeasured

  @extents[@ends.size]
}

// Given that extent's size, adds it to the offset table, or else records that the file is too
// large.
pub fn BlockMap.measure_next(edit self, next: Measurement) {
  spec start = end_before(old @ends, old @ends.size)

  require @measurement() == :unmeasured, next != :unmeasured, if next is :fits(size) { size >= 0 }
  proved require if @next_to_measure() is :run(run) { next == :fits(run.size) }

  claim @extents == old @extents
  claim if next is :fits(size) and start + size <= Int.max_value() {
    @ends == old @ends + [start + size] and not @is_too_large
  } else {
    @ends == old @ends and @is_too_large
  }

  if next is :fits(size) and @start_of(@ends.size).checked_add(size) is some(end) {
    @ends.push(end)
  } else {
    @is_too_large = true
  }
}

// An empty inclusion is part of the cut only if it's strictly inside the range.
pub fn BlockMap.plan_cut(self, start: Int, end: Int, log: ProofOnly<Log>) -> Cut
    fails SplitInclusion {
  require @measurement() is :fits(_), 0 <= start <= end <= @size()
  proved require are_in(@extents, log.bytes())

  claim if succeeds { @is_cut(result, start, end, log.bytes()) }
  claim if fails SplitInclusion { target } { @extents.has(:inclusion(target)) }
  claim if fails { @is_inside_inclusion(start) or @is_inside_inclusion(end) }

  first = @seek(start)
  var cut = Cut { first, last: first }
  while @start_of(cut.last) < end {
    invariant cut.first == first and first <= cut.last <= @extents.size
    invariant if cut.last == first { cut.head is none and cut.removed.is_empty() }
    invariant cut.tail is none or @start_of(cut.last) > end
    invariant cut.last == first or @start_of(first) + run_bytes(as_extents(cut.head)) == start
    invariant run_bytes(as_extents(cut.tail)) == max(@start_of(cut.last) - end, 0)
    invariant spell(
      @before(cut) + cut.removed + as_extents(cut.tail),
      log.bytes(),
      cells_of(@extents[..cut.last], log.bytes()),
    )

    spec done = @before(cut) + cut.removed
    base = @start_of(cut.last)
    size = @ends[cut.last] - base
    (low, high) = (max(start - base, 0), min(end - base, size))
    match @extents[cut.last] {
      :run(run) => {
        if low > 0 { cut.head = run.part(0, low) }
        if high < size { cut.tail = run.part(high, size) }
        cut.removed.push(:run(run.part(low, high)))
        spec pieces = (if low > 0 { as_extents(cut.head) } else { [] })
          + [Extent.run(run.part(low, high))]
          + as_extents(cut.tail)
        prove @before(cut) + cut.removed + as_extents(cut.tail) == done + pieces
        prove spell(pieces, log.bytes(), Extent.run(run).cells(log.bytes())) by {
          spelling.run_splits(run, low, high, log.bytes())
        }

        proof spelling.spellings_join(done, pieces, log.bytes())
      }
      :inclusion(target) => {
        if low > 0 or high < size { fail SplitInclusion { target } }
        cut.removed.push(:inclusion(target))
      }
    }

    proof spelling.next_extent(@extents, cut.last, log.bytes())
    cut.last += 1
  }

  proof spelling.spellings_join(
    @before(cut) + cut.removed + as_extents(cut.tail),
    @extents[cut.last..],
    log.bytes(),
  )
  proof spelling.spellings_join(@extents[..cut.last], @extents[cut.last..], log.bytes())
  cut
}

// Whether a cut divides the map at these two offsets, and loses nothing.
pub spec fn BlockMap.is_cut(self, cut: Cut, start: Int, end: Int, log: [u8]) -> Bool {
  @measurement() is :fits(_)
    and 0 <= cut.first <= cut.last <= @extents.size
    and spell(@before(cut) + cut.removed + @after(cut), log, cells_of(@extents, log))
    and @start_of(cut.first) + run_bytes(as_extents(cut.head)) == start
    and @start_of(cut.last) - run_bytes(as_extents(cut.tail)) == end
}

pub spec fn BlockMap.is_inside_inclusion(self, offset: Int) -> Bool {
  any index, end in @ends {
    @extents[index] is :inclusion(_) and end_before(@ends, index) < offset < end
  }
}

// The extents that a cut leaves on each side of it.
pub spec fn BlockMap.before(self, cut: Cut) -> [Extent] {
  require 0 <= cut.first <= @extents.size

  @extents[..cut.first] + as_extents(cut.head)
}

pub spec fn BlockMap.after(self, cut: Cut) -> [Extent] {
  require 0 <= cut.last <= @extents.size

  as_extents(cut.tail) + @extents[cut.last..]
}

spec fn as_extents(run: Run?) -> [Extent] {
  if run is some(only) { [:run(only)] } else { [] }
}

// Makes a cut and puts other extents in its place. The disk may join the runs around it, so that
// small edits don't splinter the map. The offset table is cut off there.
pub fn BlockMap.splice(edit self, cut: Cut, added: [Extent], edit disk: Disk, file: FileId) {
  proved require 0 <= cut.first <= cut.last <= @extents.size and not @is_too_large
  proved require file < disk.logs.size
    and are_in(@before(cut) + added + @after(cut), disk.bytes(file))

  claim disk.extends(old disk, file) and disk.used == old disk.used
  claim spell(
    @extents,
    disk.bytes(file),
    cells_of((old self).before(cut) + added + (old self).after(cut), (old disk).bytes(file)),
  )

  claim @ends.is_prefix_of(old @ends)
    and every index in 0..@ends.size { @extents[index] == (old @extents)[index] }

  (first, last) = (max(cut.first - 1, 0), min(cut.last + 1, @extents.size))
  spec middle = @extents[first..cut.first]
    + as_extents(cut.head)
    + added
    + as_extents(cut.tail)
    + @extents[cut.last..last]
  proof spelling.three_spellings_join(@extents[..first], middle, @extents[last..], disk.bytes(file))

  patch = join_patch(
    @extents[first..cut.first],
    cut.head,
    added,
    cut.tail,
    @extents[cut.last..last],
    edit disk,
    file,
  )
  proof spelling.longer_log_keeps(@extents[..first], (old disk).bytes(file), disk.bytes(file))

  @extents.replace_range(first, last, patch)
  @ends.truncate(first)
}

fn join_patch(
  left: [Extent],
  head: Run?,
  added: [Extent],
  tail: Run?,
  right: [Extent],
  edit disk: Disk,
  file: FileId,
) -> List<Extent> {
  spec pieces = left + as_extents(head) + added + as_extents(tail) + right

  proved require file < disk.logs.size and are_in(pieces, disk.bytes(file))

  claim disk.extends(old disk, file) and disk.used == old disk.used
  claim spell(result, disk.bytes(file), cells_of(pieces, (old disk).bytes(file)))

  log: ProofOnly<List<u8>> = proof_only(disk.bytes(file))
  var patch = copy left
  if head is some(run) { extend_joined(edit patch, [:run(run)], edit disk, file, log) }
  extend_joined(edit patch, added, edit disk, file, log)
  if tail is some(run) { extend_joined(edit patch, [:run(run)], edit disk, file, log) }
  extend_joined(edit patch, right, edit disk, file, log)
  patch
}

// The log is what the disk held at some earlier time, when it already had all of the new extents.
fn extend_joined(
  edit extents: List<Extent>,
  more: [Extent],
  edit disk: Disk,
  file: FileId,
  log: ProofOnly<List<u8>>,
) {
  spec start = cells_of(old extents, (old disk).bytes(file))

  proved require file < disk.logs.size
    and are_in(extents, disk.bytes(file))
    and are_in(more, log)
    and log.is_prefix_of(disk.bytes(file))

  claim disk.extends(old disk, file)
    and log.is_prefix_of(disk.bytes(file))
    and disk.used == old disk.used
  claim spell(extents, disk.bytes(file), start + cells_of(more, log))

  for at, extent in more {
    invariant disk.extends(old disk, file)
      and log.is_prefix_of(disk.bytes(file))
      and disk.used == old disk.used
    invariant spell(extents, disk.bytes(file), start + cells_of(more[..at], log))

    push_joined(edit extents, extent, edit disk, file)
  }
}

// Takes out every inclusion of a file, and returns them. If there were any, it clears the table.
pub fn BlockMap.exclude(edit self, target: FileId) -> List<Extent> {
  claim result == (old @extents).filter(extent => extent == :inclusion(target))
  claim @extents == (old @extents).filter(extent => extent != :inclusion(target))
  claim run_bytes(result) == 0 and run_bytes(@extents) == run_bytes(old @extents)
  claim every file: FileId {
    inclusions_of(@extents, file) + inclusions_of(result, file) == inclusions_of(old @extents, file)
  }

  claim if result.is_empty() { identical(self, old self) } else { @is_cleared() }

  removed = @extents.filter(extent => extent == :inclusion(target))
  if not removed.is_empty() { @clear_table() }
  @extents.retain(extent => extent != :inclusion(target))
  removed
}

// Turns every inclusion of one file into an inclusion of another. The offset table stays as it is.
pub fn BlockMap.redirect(edit self, from: FileId, to: FileId) {
  claim @extents == redirected(old @extents, from, to) and @has_table_of(old self)

  for edit extent in @extents {
    if extent == :inclusion(from) { extent = :inclusion(to) }
  }
}

pub spec fn BlockMap.has_table_of(self, other: BlockMap) -> Bool {
  @ends == other.ends and @is_too_large == other.is_too_large
}

// Drops the garbage in a file's log, lays its runs out in order, and joins those that end up next
// to each other. Waiting until the garbage outweighs that work keeps its cost constant for each
// byte written. If it does the work, the offset table is left cleared.
pub fn BlockMap.compact_if_due(edit self, edit disk: Disk, file: FileId) {
  spec old_bytes = (old disk).bytes(file)

  proved require file < disk.logs.size and are_in(@extents, disk.bytes(file))
  proved require disk.logs[file].used == run_bytes(@extents)

  claim identical(self, old self) or @is_cleared()
  claim disk.keeps_others(old disk, file) and disk.used == old disk.used
  claim spell(@extents, disk.bytes(file), cells_of(old @extents, old_bytes))

  used = disk.logs[file].used
  if disk.logs[file].garbage() <= max(used, bytes_per_extent * @extents.size) { return }

  old_log = disk.start_compacting(file)
  var extents = List<Extent>()
  for at, extent in @extents {
    invariant disk.keeps_others(old disk, file)
      and disk.logs[file].used == run_bytes(@extents[..at])
    invariant spell(extents, disk.bytes(file), cells_of(@extents[..at], old_bytes))

    spec log = disk.bytes(file)
    moved = if extent is :run(run) {
      Extent.run(disk.carry_over(file, old_log, run))
    } else {
      extent
    }

    proof spelling.longer_log_keeps(extents, log, disk.bytes(file))
    push_joined(edit extents, moved, edit disk, file)
  }

  self = BlockMap(extents)
}

// Adds an extent to a list. A run that follows another is merged with it, if that's cheap.
fn push_joined(edit extents: List<Extent>, next: Extent, edit disk: Disk, file: FileId) {
  proved require file < disk.logs.size
    and are_in(extents, disk.bytes(file))
    and next.is_in(disk.bytes(file))

  claim disk.extends(old disk, file) and disk.used == old disk.used
  claim spell(
    extents,
    disk.bytes(file),
    cells_of(old extents, (old disk).bytes(file)) + next.cells((old disk).bytes(file)),
  )

  if next is :run(right)
      and extents.last() is some(:run(left))
      and disk.join(file, left, right) is some(both) {
    proof spelling.longer_log_keeps(
      extents[..extents.size - 1],
      (old disk).bytes(file),
      disk.bytes(file),
    )
    extents[extents.size - 1] = :run(both)
  } else {
    extents.push(next)
    proof spelling.longer_log_keeps(extents, (old disk).bytes(file), disk.bytes(file))
  }
}

// Whether two files have the same size, or else no offset table counts on the first one's.
pub spec fn may_redirect(maps: [BlockMap], from: FileId, to: FileId) -> Bool {
  require from < maps.size and to < maps.size

  maps[from].measurement() == maps[to].measurement()
    or maps[from].measurement() == :unmeasured
    or are_users_cleared(maps, from)
}

pub spec fn are_users_cleared(maps: [BlockMap], file: FileId) -> Bool {
  every map in maps { map.is_cleared() or not map.extents.has(:inclusion(file)) }
}

pub spec fn all_spell(maps: [BlockMap], logs: [Log], sources: [[Cell]]) -> Bool {
  maps.size == sources.size
    and maps.size == logs.size
    and every file, map in maps { spell(map.extents, logs[file].bytes(), sources[file]) }
}

pub spec fn have_same_extents(maps: [BlockMap], others: [BlockMap]) -> Bool {
  maps.size == others.size and every file, map in maps { map.extents == others[file].extents }
}

pub spec fn tables_agree(maps: [BlockMap], doubted: [FileId]) -> Bool {
  every map in maps { map.agrees_with(maps, doubted) }
}

// Whether the block maps have the contents' sizes and layers.
pub spec fn have_shape_of(maps: [BlockMap], contents: Contents) -> Bool {
  maps.size == contents.sources.size and every file, map in maps {
    contents.documents[file].size == width_of(map.extents, contents.documents)
      and every extent in map.extents {
        if extent is :inclusion(target) {
          target < maps.size and contents.heights[target] < contents.heights[file]
        }
      }
  }
}
