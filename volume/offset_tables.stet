// Keeps the files' offset tables right. Nothing here recurses, since inclusions can be nested to
// any depth.

part proofs/offset_tables

import ./block_map {
  BlockMap, Measurement, are_users_cleared, end_before, have_same_extents, have_shape_of,
  may_redirect, tables_agree,
}
import ./contents { Contents }
import ./disk { Log }
import ./extent { width_of }
import ./file_id { FileId }
import ./links { Links, are_linked }
import ./spelling

// Brings a file's offset table up to date, along with those of the files that it includes, and
// returns its size. If it's too large, the maps remember that.
pub fn measure(edit maps: [BlockMap], file: FileId, contents: ProofOnly<Contents>) -> Measurement {
  proved require have_shape_of(maps, contents) and file < maps.size and tables_agree(maps, [])

  claim have_same_extents(maps, old maps) and tables_agree(maps, [])
  claim keeps_measured_maps(old maps, maps)
  claim result == maps[file].measurement() and is_size_of(result, contents.documents[file])

  proof table_is_right(maps, contents, [], file)
  proof overflow_is_real(maps, contents, [], file)
  known = maps[file].measurement()
  if known == :unmeasured { fill_tables(edit maps, file, contents) } else { known }
}

// Does measure's work. It also suits a file that has just changed, whose users still count on its
// old size.
fn fill_tables(edit maps: [BlockMap], file: FileId, contents: ProofOnly<Contents>) -> Measurement {
  proved require have_shape_of(maps, contents) and file < maps.size and tables_agree(maps, [file])

  claim have_same_extents(maps, old maps) and tables_agree(maps, [file])
  claim keeps_measured_maps(old maps, maps) and are_same_above(old maps, maps, contents, file)
  claim result == maps[file].measurement() and is_size_of(result, contents.documents[file])

  var current = file, waiting = List<FileId>()
  loop {
    spec height = contents.heights[current]

    decreases (missing_entries(maps), height)
    invariant have_same_extents(maps, old maps) and have_shape_of(maps, contents)
    invariant tables_agree(maps, [file])
    invariant (waiting.first() else current) == file and could_be_in(contents, current, file)
    invariant every at, user in waiting {
      could_be_in(contents, user, file)
        and not maps[user].is_too_large
        and maps[user].extents.get(maps[user].ends.size)
          == :inclusion(waiting.get(at + 1) else current)
        and contents.heights[user] > contents.heights[current]
    }

    invariant every at, user in waiting {
      every earlier in 0..at { contents.heights[waiting[earlier]] > contents.heights[user] }
    }

    if maps[current].measurement() != :unmeasured {
      proof table_is_right(maps, contents, [file], file)
      proof overflow_is_real(maps, contents, [file], file)
      current = waiting.pop() else return maps[file].measurement()
    }

    next: Measurement = match maps[current].next_to_measure() {
      :run(run) => :fits(run.size)
      :inclusion(target) if maps[target].measurement() != :unmeasured => maps[target].measurement()
      :inclusion(target) => {
        waiting.push(current)
        current = target
        continue
      }
    }

    spec missing = missing_entries(maps)
    maps[current].measure_next(next)
    prove missing_entries(maps) < missing
  }
}

// Clears the tables that count on a file's size, however indirectly. It stops at a user that's
// unmeasured already, since no table counts on that one's size.
fn clear_tables_above(edit maps: [BlockMap], links: Links, file: FileId) {
  proved require are_linked(maps, links) and file < maps.size and tables_agree(maps, [file])

  claim have_same_extents(maps, old maps) and tables_agree(maps, [])
  claim are_users_cleared(maps, file)

  var current = file, waiting = List<FileId>()
  loop {
    decreases measured_files(maps) + waiting.size
    invariant current == file or are_users_cleared(maps, file)
    invariant have_same_extents(maps, old maps) and are_linked(maps, links)
    invariant tables_agree(maps, waiting + [current])
    invariant current < maps.size and every other in waiting { other < maps.size }

    users = links.users[current]
    spec work = measured_files(maps) + waiting.size
    for user, _ in users {
      invariant measured_files(maps) + waiting.size == work
      invariant current == file or are_users_cleared(maps, file)
      invariant tables_agree(maps, waiting + [current])
      invariant every other in waiting { other < maps.size }
      invariant every done, _ in users { _rest.has(done) or maps[done].is_cleared() }

      prove links.includes(user, current) and maps[user].extents.has(:inclusion(current))
      if maps[user].measurement() != :unmeasured { waiting.push(user) }
      maps[user].clear_table()
    }

    prove every user, map in maps { map.is_cleared() or not links.includes(u32(user), current) }

    prove every map in maps { map.is_cleared() or not map.extents.has(:inclusion(current)) }

    prove tables_agree(maps, waiting)
    current = waiting.pop() else return
  }
}

// Recalculates a changed file's own offset table. Its users' tables depend only on its size, and
// are left for whoever next reads them.
pub fn follow_change(
  edit maps: [BlockMap],
  links: Links,
  file: FileId,
  old_size: Measurement,
  before: ProofOnly<List<BlockMap>>,
  contents: ProofOnly<Contents>,
) {
  proved require have_shape_of(maps, contents) and are_linked(maps, links)
  proved require tables_agree(before, [])
    and differ_only_at(before, maps, file)
    and maps[file].agrees_with(before, [])
  proved require old_size == before[file].measurement()

  claim have_same_extents(maps, old maps) and tables_agree(maps, [])

  // No table counts on a file that was unmeasured, so it can stay so.
  if old_size == :unmeasured { return }

  // Only the inclusions of this file can have the wrong size now.
  proof one_map_changes(before, maps, file)
  new_size = fill_tables(edit maps, file, contents)
  if new_size != old_size { clear_tables_above(edit maps, links, file) }
}

// Clears the tables that will be wrong once one file is included in place of another. If the two
// have the same size, that's none of them.
pub fn prepare_redirect(
  edit maps: [BlockMap],
  links: Links,
  from: FileId,
  to: FileId,
  contents: ProofOnly<Contents>,
) {
  proved require have_shape_of(maps, contents)
    and are_linked(maps, links)
    and tables_agree(maps, [])
  proved require from < maps.size and to < maps.size

  claim have_same_extents(maps, old maps)
    and tables_agree(maps, [])
    and may_redirect(maps, from, to)

  // No table counts on a file that's unmeasured.
  old_size = maps[from].measurement()
  if old_size == :unmeasured { return }
  new_size = measure(edit maps, to, contents)
  if new_size != old_size { clear_tables_above(edit maps, links, from) }
}

pub spec fn is_size_of(measurement: Measurement, document: [u8]) -> Bool {
  match measurement {
    :unmeasured => false
    :fits(size) => size == document.size
    :too_large => document.size > Int.max_value()
  }
}

pub spec fn keeps_measured_maps(before: [BlockMap], maps: [BlockMap]) -> Bool {
  before.size == maps.size and every file, map in before {
    map.measurement() == :unmeasured or identical(maps[file], map)
  }
}

pub spec fn differ_only_at(before: [BlockMap], maps: [BlockMap], changed: FileId) -> Bool {
  before.size == maps.size
    and changed < maps.size
    and every file, map in maps { file == changed or identical(map, before[file]) }
}

spec fn are_same_above(
  before: [BlockMap],
  maps: [BlockMap],
  contents: Contents,
  low: FileId,
) -> Bool {
  before.size == maps.size
    and maps.size == contents.heights.size
    and low < maps.size
    and every file, map in maps {
      contents.heights[file] <= contents.heights[low] or identical(map, before[file])
    }
}

// Whether one file is no higher than another.
spec fn could_be_in(contents: Contents, inner: FileId, outer: FileId) -> Bool {
  inner < contents.sources.size
    and outer < contents.sources.size
    and contents.heights[inner] <= contents.heights[outer]
}

spec fn missing_entries(maps: [BlockMap]) -> Int {
  claim result >= 0

  maps.sum(map => if map.is_too_large { 0 } else { map.extents.size - map.ends.size })
}

spec fn measured_files(maps: [BlockMap]) -> Int {
  maps.count(map => map.measurement() != :unmeasured)
}
