// Lemmas about all of a volume's block maps.

part of block_map

pub proof fn redirected_maps_agree(
  before: [BlockMap],
  maps: [BlockMap],
  from: FileId,
  to: FileId,
  logs: [Log],
  sources: [[Cell]],
) {
  require all_spell(before, logs, sources)
    and tables_agree(before, [])
    and may_redirect(before, from, to)
  require maps.size == before.size and every file, map in maps {
    map.has_table_of(before[file]) and map.extents == redirected(before[file].extents, from, to)
  }

  claim all_spell(maps, logs, model.all_redirected(sources, from, to)) and tables_agree(maps, [])

  prove every file, map in maps {
    spell(map.extents, logs[file].bytes(), model.redirected(sources[file], from, to))
  } by {
    spelling.redirecting_keeps_the_rest(before[file].extents, from, to, logs[file].bytes())
  }
}

pub proof fn shapes_agree(maps: [BlockMap], logs: [Log], contents: Contents) {
  require all_spell(maps, logs, contents.sources)
  claim have_shape_of(maps, contents)

  prove every file, map in maps {
    contents.documents[file].size == width_of(map.extents, contents.documents)
  } by {
    spelling.widths_agree(map.extents, logs[file].bytes(), contents.documents)
  }

  prove every file, map in maps {
    every extent in map.extents {
      if extent is :inclusion(target) { contents.sources[file].has(:inclusion(target)) }
    }
  }
}
