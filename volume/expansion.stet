// Follows inclusions from one block map to another. Nothing here recurses, since inclusions can be
// nested to any depth.

part proofs/expansion

import ./block_map { BlockMap, all_spell, end_before, tables_agree }
import ./contents as model { Contents, expand }
import ./disk { Log, Run }
import ./file_id { FileId }
import ./offset_tables
import ./spelling { cells_of }

// A range of an expanded file, and the index of the extent where it starts.
type Span { file: FileId, index: Int, start: Int, end: Int }

// Yields, in order, the runs that make up a range of a file whose offset table is up to date.
pub type Runs { span: Span, suspended: List<Span> = [] }

pub inline fn Runs.new(maps: [BlockMap], file: FileId, start: Int, end: Int) -> Runs {
  proved require file < maps.size
  proved require maps[file].known_size() is some(size)
    and (start == end or 0 <= start <= end <= size)

  claim result.fit(maps)

  Runs { span: Span { file, index: maps[file].seek(start), start, end } }
}

// Returns the next run, with the file whose log has it.
pub inline fn Runs.next(
  edit self,
  maps: [BlockMap],
  logs: ProofOnly<List<Log>>,
  contents: ProofOnly<Contents>,
) -> (FileId, Run)? {
  proved require all_spell(maps, logs, contents.sources) and tables_agree(maps, [])
  proved require @fit(maps)

  claim @fit(maps)
  claim if result is some((owner, run)) {
    owner < logs.size
      and run.is_in(logs[owner].bytes())
      and run.size > 0
      and (old self).remaining(contents) == run.bytes(logs[owner].bytes()) + @remaining(contents)
  } else {
    (old self).remaining(contents) == []
  }

  if @span.start == @span.end { @span = try @suspended.pop() }
  proof block_map.shapes_agree(maps, logs, contents)
  loop {
    spec height = contents.heights[@span.file]

    decreases height
    invariant @fit(maps) and @span.start < @span.end
    invariant @remaining(contents) == (old self).remaining(contents)

    map = maps[@span.file]

    // Empty inclusions are passed over by a search, as there can be any number of them in a row.
    if map.ends[@span.index] == @span.start { @span.index = map.seek(@span.start) }

    extent = map.extents[@span.index]
    base = map.start_of(@span.index)
    stop = min(@span.end, map.ends[@span.index])
    (low, high) = (@span.start - base, stop - base)
    proof span_splits(@span, stop, maps, logs, contents)
    @span.index += 1
    @span.start = stop
    match extent {
      :run(run) => return (@span.file, run.part(low, high))
      :inclusion(target) => {
        if @span.start < @span.end { @suspended.push(@span) }
        index = if low == 0 { 0 } else { maps[target].seek(low) }
        @span = Span { file: target, index, start: low, end: high }
      }
    }
  }
}

// The bytes that are still to come.
pub spec fn Runs.remaining(self, contents: Contents) -> [u8] {
  @span.bytes(contents) + resumed(@suspended, contents)
}

spec fn resumed(spans: [Span], contents: Contents) -> [u8] {
  last = spans.last() else return []
  last.bytes(contents) + resumed(spans[..spans.size - 1], contents)
}

spec fn Span.bytes(self, contents: Contents) -> [u8] { between(contents, @file, @start, @end) }

spec fn between(contents: Contents, file: FileId, start: Int, end: Int) -> [u8] {
  document = contents.documents.get(file) else []
  if 0 <= start <= end <= document.size { document[start..end] } else { [] }
}

pub spec fn Runs.fit(self, maps: [BlockMap]) -> Bool {
  (@span.start == @span.end or @span.fits(maps)) and every span in @suspended { span.fits(maps) }
}

spec fn Span.fits(self, maps: [BlockMap]) -> Bool {
  @file < maps.size
    and maps[@file].known_size() is some(size)
    and 0 <= @start < @end <= size
    and 0 <= @index < maps[@file].ends.size
    and end_before(maps[@file].ends, @index) <= @start <= maps[@file].ends[@index]
}
