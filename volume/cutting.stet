// Cuts a range out of a block map, and splices other extents into its place.

part of block_map

// What taking a range of bytes out of a file would do to its map.
pub data Cut {
  // The range touches the extents first..last.
  first: Int,
  last: Int,

  // What's inside the range, and what's left of a run that straddles its start or its end.
  removed: List<Extent> = [],
  head: Run? = none,
  tail: Run? = none,
}

// A range starts or ends in the middle of an inclusion.
pub data SplitInclusion { target: FileId }

// An empty inclusion is part of the cut only if it's strictly inside the range.
pub fn BlockMap.plan_cut(self, start: Int, end: Int, log: ProofOnly<Log>) -> Cut
    fails SplitInclusion {
  require @measurement() is :fits(_), 0 <= start <= end <= @size()
  proved require are_in(@extents, log.bytes())

  claim if succeeds { @is_cut(result, start, end, log.bytes()) }
  claim if fails SplitInclusion { target } { @extents.has(:inclusion(target)) }
  claim if fails { @is_inside_inclusion(start) or @is_inside_inclusion(end) }

  first = @seek(start)
  var cut = Cut { first, last: first }
  while @start_of(cut.last) < end {
    invariant cut.first == first and first <= cut.last <= @extents.size
    invariant if cut.last == first { cut.head is none and cut.removed.is_empty() }
    invariant cut.tail is none or @start_of(cut.last) > end
    invariant cut.last == first or @start_of(first) + run_bytes(as_extents(cut.head)) == start
    invariant run_bytes(as_extents(cut.tail)) == max(@start_of(cut.last) - end, 0)
    invariant spell(
      @before(cut) + cut.removed + as_extents(cut.tail),
      log.bytes(),
      cells_of(@extents[..cut.last], log.bytes()),
    )

    spec done = @before(cut) + cut.removed
    base = @start_of(cut.last)
    size = @ends[cut.last] - base
    (low, high) = (max(start - base, 0), min(end - base, size))
    match @extents[cut.last] {
      :run(run) => {
        if low > 0 { cut.head = run.part(0, low) }
        if high < size { cut.tail = run.part(high, size) }
        cut.removed.push(:run(run.part(low, high)))
        spec pieces = (if low > 0 { as_extents(cut.head) } else { [] })
          + [Extent.run(run.part(low, high))]
          + as_extents(cut.tail)
        prove @before(cut) + cut.removed + as_extents(cut.tail) == done + pieces
        prove spell(pieces, log.bytes(), Extent.run(run).cells(log.bytes())) by {
          spelling.run_splits(run, low, high, log.bytes())
        }

        proof spelling.spellings_join(done, pieces, log.bytes())
      }
      :inclusion(target) => {
        if low > 0 or high < size { fail SplitInclusion { target } }
        cut.removed.push(:inclusion(target))
      }
    }

    proof spelling.next_extent(@extents, cut.last, log.bytes())
    cut.last += 1
  }

  proof spelling.spellings_join(
    @before(cut) + cut.removed + as_extents(cut.tail),
    @extents[cut.last..],
    log.bytes(),
  )
  proof spelling.spellings_join(@extents[..cut.last], @extents[cut.last..], log.bytes())
  cut
}

// Whether a cut divides the map at these two offsets, and loses nothing.
pub spec fn BlockMap.is_cut(self, cut: Cut, start: Int, end: Int, log_bytes: [u8]) -> Bool {
  @measurement() is :fits(_)
    and 0 <= cut.first <= cut.last <= @extents.size
    and spell(@before(cut) + cut.removed + @after(cut), log_bytes, cells_of(@extents, log_bytes))
    and @start_of(cut.first) + run_bytes(as_extents(cut.head)) == start
    and @start_of(cut.last) - run_bytes(as_extents(cut.tail)) == end
}

pub spec fn BlockMap.is_inside_inclusion(self, offset: Int) -> Bool {
  any index, end in @ends {
    @extents[index] is :inclusion(_) and end_before(@ends, index) < offset < end
  }
}

// The extents that a cut leaves on each side of it.
pub spec fn BlockMap.before(self, cut: Cut) -> [Extent] {
  require 0 <= cut.first <= @extents.size

  @extents[..cut.first] + as_extents(cut.head)
}

pub spec fn BlockMap.after(self, cut: Cut) -> [Extent] {
  require 0 <= cut.last <= @extents.size

  as_extents(cut.tail) + @extents[cut.last..]
}

spec fn as_extents(run: Run?) -> [Extent] {
  if run is some(only) { [:run(only)] } else { [] }
}

// Makes a cut and puts other extents in its place. The disk may join the runs around it, so that
// small edits don't splinter the map. The offset table is cut off there.
pub fn BlockMap.splice(edit self, cut: Cut, added: [Extent], edit disk: Disk, file: FileId) {
  proved require 0 <= cut.first <= cut.last <= @extents.size and not @is_too_large
  proved require file < disk.logs.size
    and are_in(@before(cut) + added + @after(cut), disk.bytes(file))

  claim disk.extends(old disk, file) and disk.used == old disk.used
  claim spell(
    @extents,
    disk.bytes(file),
    cells_of((old self).before(cut) + added + (old self).after(cut), (old disk).bytes(file)),
  )

  claim @ends.is_prefix_of(old @ends)
    and every index in 0..@ends.size { @extents[index] == (old @extents)[index] }

  (first, last) = (max(cut.first - 1, 0), min(cut.last + 1, @extents.size))
  spec middle = @extents[first..cut.first]
    + as_extents(cut.head)
    + added
    + as_extents(cut.tail)
    + @extents[cut.last..last]
  proof spelling.three_spellings_join(@extents[..first], middle, @extents[last..], disk.bytes(file))

  patch = join_patch(
    @extents[first..cut.first],
    cut.head,
    added,
    cut.tail,
    @extents[cut.last..last],
    edit disk,
    file,
  )
  proof spelling.longer_log_keeps(@extents[..first], (old disk).bytes(file), disk.bytes(file))

  @extents.replace_range(first, last, patch)
  @ends.truncate(first)
}

fn join_patch(
  left: [Extent],
  head: Run?,
  added: [Extent],
  tail: Run?,
  right: [Extent],
  edit disk: Disk,
  file: FileId,
) -> List<Extent> {
  spec pieces = left + as_extents(head) + added + as_extents(tail) + right

  proved require file < disk.logs.size and are_in(pieces, disk.bytes(file))

  claim disk.extends(old disk, file) and disk.used == old disk.used
  claim spell(result, disk.bytes(file), cells_of(pieces, (old disk).bytes(file)))

  earlier_bytes: ProofOnly<List<u8>> = proof_only(disk.bytes(file))
  var patch = copy left
  if head is some(run) {
    extend_joined(edit patch, [:run(run)], edit disk, file, earlier_bytes)
  }

  extend_joined(edit patch, added, edit disk, file, earlier_bytes)
  if tail is some(run) {
    extend_joined(edit patch, [:run(run)], edit disk, file, earlier_bytes)
  }

  extend_joined(edit patch, right, edit disk, file, earlier_bytes)
  patch
}
