// The words that claims use about block maps and their offset tables.

part of block_map

pub spec fn end_before(ends: [Int], index: Int) -> Int { ends.get(index - 1) else 0 }

pub spec fn BlockMap.is_cleared(self) -> Bool { @ends.is_empty() and not @is_too_large }

// The size that the offset table gives, if it's complete.
pub spec fn BlockMap.known_size(self) -> Int? {
  if @ends.size < @extents.size { none } else { end_before(@ends, @ends.size) }
}

pub spec fn BlockMap.has_table_of(self, other: BlockMap) -> Bool {
  @ends == other.ends and @is_too_large == other.is_too_large
}

// Whether each inclusion in the offset table has the size that its file's own table gives, which
// is then complete, and a map that's too large still has its reason. Inclusions of the doubted
// files may have any size.
pub spec fn BlockMap.agrees_with(self, maps: [BlockMap], doubted: [FileId]) -> Bool {
  (not @is_too_large or @overflows_next(maps, doubted)) and every index, end in @ends {
    if @extents[index] is :inclusion(target) and not doubted.has(target) {
      target < maps.size and maps[target].known_size() == end - end_before(@ends, index)
    }
  }
}

pub spec fn BlockMap.overflows_next(self, maps: [BlockMap], doubted: [FileId]) -> Bool {
  room = Int.max_value() - end_before(@ends, @ends.size)
  next = @extents.get(@ends.size) else return false
  match next {
    :run(run) => run.size > room
    :inclusion(target) => doubted.has(target)
      or (target < maps.size
        and (maps[target].is_too_large
          or (maps[target].known_size() is some(size) and size > room)))
  }
}

// Whether two files have the same size, or else no offset table counts on the first one's.
pub spec fn may_redirect(maps: [BlockMap], from: FileId, to: FileId) -> Bool {
  require from < maps.size and to < maps.size

  maps[from].measurement() == maps[to].measurement()
    or maps[from].measurement() == :unmeasured
    or are_users_cleared(maps, from)
}

pub spec fn are_users_cleared(maps: [BlockMap], file: FileId) -> Bool {
  every map in maps { map.is_cleared() or not map.extents.has(:inclusion(file)) }
}

pub spec fn all_spell(maps: [BlockMap], logs: [Log], sources: [[Cell]]) -> Bool {
  maps.size == sources.size
    and maps.size == logs.size
    and every file, map in maps { spell(map.extents, logs[file].bytes(), sources[file]) }
}

pub spec fn have_same_extents(maps: [BlockMap], others: [BlockMap]) -> Bool {
  maps.size == others.size and every file, map in maps { map.extents == others[file].extents }
}

pub spec fn tables_agree(maps: [BlockMap], doubted: [FileId]) -> Bool {
  every map in maps { map.agrees_with(maps, doubted) }
}

// Whether the block maps have the contents' sizes and layers.
pub spec fn have_shape_of(maps: [BlockMap], contents: Contents) -> Bool {
  maps.size == contents.sources.size and every file, map in maps {
    contents.documents[file].size == width_of(map.extents, contents.documents)
      and every extent in map.extents {
        if extent is :inclusion(target) {
          target < maps.size and contents.heights[target] < contents.heights[file]
        }
      }
  }
}
