// Lemmas about offset tables.

part of offset_tables

// Tables that agree with each other are right: each entry is a true offset in the document.
pub proof fn table_is_right(maps: [BlockMap], contents: Contents, doubted: [FileId], file: Int) {
  require have_shape_of(maps, contents) and tables_agree(maps, doubted) and 0 <= file < maps.size
  require every other in doubted {
    other < maps.size and contents.heights[other] >= contents.heights[file]
  }

  decreases (contents.heights[file], maps[file].ends.size + 1)
  claim if maps[file].known_size() is some(size) { size == contents.documents[file].size }

  entry_is_right(maps, contents, doubted, file, maps[file].ends.size)
}

pub proof fn entry_is_right(
  maps: [BlockMap],
  contents: Contents,
  doubted: [FileId],
  file: Int,
  index: Int,
) {
  require have_shape_of(maps, contents) and tables_agree(maps, doubted) and 0 <= file < maps.size
  require every other in doubted {
    other < maps.size and contents.heights[other] >= contents.heights[file]
  }

  require 0 <= index <= maps[file].ends.size
  decreases (contents.heights[file], index)
  claim end_before(maps[file].ends, index)
    == width_of(maps[file].extents[..index], contents.documents)

  if index > 0 {
    entry_is_right(maps, contents, doubted, file, index - 1)
    if maps[file].extents[index - 1] is :inclusion(target) {
      table_is_right(maps, contents, doubted, target)
    }
  }
}

// A file that's remembered as too large really is.
proof fn overflow_is_real(maps: [BlockMap], contents: Contents, doubted: [FileId], file: Int) {
  require have_shape_of(maps, contents) and tables_agree(maps, doubted) and 0 <= file < maps.size
  require every other in doubted {
    other < maps.size and contents.heights[other] >= contents.heights[file]
  }

  decreases contents.heights[file]
  claim if maps[file].is_too_large { contents.documents[file].size > Int.max_value() }

  map = maps[file]
  if map.is_too_large {
    entry_is_right(maps, contents, doubted, file, map.ends.size)
    if map.extents[map.ends.size] is :inclusion(target) {
      overflow_is_real(maps, contents, doubted, target)
    }
  }
}

// A change to one map casts doubt on the inclusions of that file alone.
pub proof fn one_map_changes(before: [BlockMap], maps: [BlockMap], file: FileId) {
  require tables_agree(before, [])
    and differ_only_at(before, maps, file)
    and maps[file].agrees_with(before, [])
  claim tables_agree(maps, [file])
  claim if every map in maps { not map.extents.has(:inclusion(file)) } { tables_agree(maps, []) }
}

pub proof fn links_lead_to_users(maps: [BlockMap], logs: [Log], links: Links, contents: Contents) {
  require block_map.all_spell(maps, logs, contents.sources)
    and links.mirror(contents.sources)
    and maps.size <= 1 << 32
  claim are_linked(maps, links)

  prove every user, map in maps {
    every file: FileId {
      map.extents.has(:inclusion(file)) == (links.count(u32(user), file) > 0)
    }
  } by {
    spelling.inclusions_agree(map.extents, logs[user].bytes())
  }
}
