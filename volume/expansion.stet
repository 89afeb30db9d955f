// Follows inclusions from one block map to another. Nothing here recurses, since inclusions can be
// nested to any depth.

import ./block_map { BlockMap, FileId, have_same_extents }
import ./disk { Run }
import ./links { Links }

// A range of an expanded file, and the index of the extent where it starts.
type Span { file: FileId, index: Int, start: Int, end: Int }

// Visits, in order, the runs that make up a range of a file whose offset table is up to date.
pub fn each_run(maps: [BlockMap], file: FileId, start: Int, end: Int, visit: fn(Run)) {
  var span = Span { file, index: maps[file].seek(start), start, end }
  var suspended = List<Span>()
  loop {
    if span.start == span.end { span = suspended.pop() else return }
    map = maps[span.file]

    // Empty inclusions are passed over by a search, as there can be any number of them in a row.
    if map.ends[span.index] == span.start { span.index = map.seek(span.start) }

    extent = map.extents[span.index]
    base = map.start_of(span.index)
    stop = min(span.end, map.ends[span.index])
    (low, high) = (span.start - base, stop - base)
    span.index += 1
    span.start = stop
    match extent {
      :run(run) => visit(run.part(low, high))
      :inclusion(target) => {
        if span.start < span.end { suspended.push(span) }
        index = if low == 0 { 0 } else { maps[target].seek(low) }
        span = Span { file: target, index, start: low, end: high }
      }
    }
  }
}

// Brings a file's offset table up to date, along with those of the files that it includes, and
// returns its size. If that doesn't fit in an Int, it returns none, and the file stays stale.
pub fn measure(edit maps: [BlockMap], file: FileId) -> Int? {
  claim have_same_extents(maps, old maps)

  var current = file, waiting = List<FileId>()
  loop {
    if not maps[current].is_stale() { current = waiting.pop() else return maps[file].size() }

    size = match maps[current].next_to_measure() {
      :run(run) => run.size
      :inclusion(target) if maps[target].is_stale() => {
        waiting.push(current)
        current = target
        continue
      }
      :inclusion(target) => maps[target].size()
    }

    _ = try maps[current].measure_next(size)
  }
}

// This stops at a user that's stale already, since all the files above that one are too.
pub fn mark_users_stale(edit maps: [BlockMap], links: Links, file: FileId) {
  claim have_same_extents(maps, old maps)

  links.climb(file, user => maps[user].mark_stale())
}

// Recalculates a changed file's own offset table. Its users' tables depend only on its size, and
// are left for whoever next reads them.
pub fn finish_change(edit maps: [BlockMap], links: Links, file: FileId, is_resized: Bool) {
  claim have_same_extents(maps, old maps)

  _ = measure(edit maps, file) else panic("admit checked the file's new size")
  if is_resized { mark_users_stale(edit maps, links, file) }
}
