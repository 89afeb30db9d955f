// Follows inclusions from one block map to another. Nothing here recurses, since inclusions can be
// nested to any depth.

import ./block_map { BlockMap, FileId }
import ./disk { Run }

// A range of an expanded file, and the index of the extent where it starts.
type Span { file: FileId, index: Int, start: Int, end: Int }

// Visits, in order, the runs that make up a range of a file whose offset table is up to date.
pub fn each_run(maps: [BlockMap], file: FileId, start: Int, end: Int, visit: fn(Run)) {
  var span = Span { file, index: maps[file].seek(start), start, end }
  var suspended = List<Span>()
  loop {
    if span.start == span.end { span = suspended.pop() else return }
    map = maps[span.file]

    // Empty inclusions are passed over by a search, as there can be any number of them in a row.
    if map.ends[span.index] == span.start { span.index = map.seek(span.start) }

    extent = map.extents[span.index]
    base = map.start_of(span.index)
    stop = min(span.end, map.ends[span.index])
    (low, high) = (span.start - base, stop - base)
    span.index += 1
    span.start = stop
    match extent {
      :run(run) => visit(run.part(low, high))
      :inclusion(target) => {
        if span.start < span.end { suspended.push(span) }
        index = if low == 0 { 0 } else { maps[target].seek(low) }
        span = Span { file: target, index, start: low, end: high }
      }
    }
  }
}
