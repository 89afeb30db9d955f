// Lemmas about a whole volume.

part of inlay

proof fn users_are_includers(volume: Volume, file: FileId) {
  claim every name: Text {
    volume.source(name).has(:inclusion(file))
      == (volume.directory.ids.get(name) is some(user) and volume.links.includes(user, file))
  }

  claim every user: FileId {
    if volume.links.includes(user, file) {
      volume.directory.is_named(user)
        and volume.source(volume.directory.names[user]).has(:inclusion(file))
    }
  }
}

proof fn counts_are_small(volume: Volume, file: FileId) {
  claim every user: FileId { volume.links.count(user, file) <= Size.max_items() } by {
    if user < volume.maps.size {
      spelling.counts_agree(volume.maps[user].extents, volume.disk.bytes(user))
    }
  }
}

proof fn maps_follow_contents(maps: [BlockMap], logs: [Log], links: Links, contents: Contents) {
  require all_spell(maps, logs, contents.sources)
    and links.mirror(contents.sources)
    and maps.size <= 1 << 32
  claim block_map.have_shape_of(maps, contents) and back.are_linked(maps, links)

  block_map.shapes_agree(maps, logs, contents)
  offset_tables.links_lead_to_users(maps, logs, links, contents)
}

proof fn unused_file_may_change(before: Volume, maps: [BlockMap], file: FileId) {
  require offset_tables.differ_only_at(before.maps, maps, file) and maps[file].is_cleared()
  require every user: FileId { before.links.count(user, file) == 0 }
  claim tables_agree(maps, [])

  maps_follow_contents(before.maps, before.disk.logs, before.links, before.contents)
}

// What a cut leaves on each side expands to the document's bytes on that side.
proof fn cut_splits_document(volume: Volume, file: FileId, cut: Cut, start: Int, end: Int) {
  spec map = volume.maps[file]
  spec log_bytes = volume.disk.bytes(file)
  spec documents = volume.contents.documents

  require file < volume.maps.size
  require map.is_cut(cut, start, end, log_bytes)

  claim 0 <= start <= end <= documents[file].size
  claim volume.expand(cells_of(map.before(cut), log_bytes)) == documents[file][..start]
  claim volume.expand(cells_of(map.after(cut), log_bytes)) == documents[file][end..]

  block_map.shapes_agree(volume.maps, volume.disk.logs, volume.contents)
  offset_tables.entry_is_right(volume.maps, volume.contents, [], file, cut.first)
  offset_tables.entry_is_right(volume.maps, volume.contents, [], file, cut.last)
  prove width_of(map.before(cut), documents) == start
  prove width_of(map.after(cut), documents) == width_of(map.extents, documents) - end
  spelling.three_spellings_join(map.before(cut), cut.removed, map.after(cut), log_bytes)
  spelling.widths_agree(map.before(cut), log_bytes, documents)
  spelling.widths_agree(map.after(cut), log_bytes, documents)
  model.three_expansions_join(
    cells_of(map.before(cut), log_bytes),
    cells_of(cut.removed, log_bytes),
    cells_of(map.after(cut), log_bytes),
    documents,
  )
}

// What the file's source, document and counts will be, once other cells take the cut's place.
proof fn cut_makes_room(volume: Volume, name: Str, cut: Cut, start: Int, end: Int, added: [Cell]) {
  spec file = volume.directory.ids[name]
  spec map = volume.maps[file]
  spec log_bytes = volume.disk.bytes(file)
  spec source = volume.contents.sources[file]
  spec document = volume.contents.documents[file]
  spec head = cells_of(map.before(cut), log_bytes)
  spec tail = cells_of(map.after(cut), log_bytes)

  require volume.has(name) and map.is_cut(cut, start, end, log_bytes)

  claim are_in(map.before(cut), log_bytes) and are_in(map.after(cut), log_bytes)
  claim is_spliced(source, volume.contents.documents, start, end, added, head + added + tail)
  claim 0 <= start <= end <= document.size
    and volume.expand(head + added + tail)
      == document[..start] + volume.expand(added) + document[end..]
  claim run_bytes(cut.removed) <= own_size(source)
  claim own_size(head + added + tail) == own_size(source) + own_size(added) - run_bytes(cut.removed)
  claim every target: FileId {
    kept = times_included(source, target) - inclusions_of(cut.removed, target)
    kept >= 0
      and times_included(source, target) <= Size.max_items()
      and times_included(head + added + tail, target) == kept + times_included(added, target)
  }

  removed = cells_of(cut.removed, log_bytes)
  cut_splits_document(volume, file, cut, start, end)
  spelling.three_spellings_join(map.before(cut), cut.removed, map.after(cut), log_bytes)
  spelling.counts_agree(map.extents, log_bytes)
  spelling.counts_agree(cut.removed, log_bytes)
  model.three_expansions_join(head, added, tail, volume.contents.documents)
  source_is_spliced(head, removed, tail, added, volume.contents.documents)
  model.three_counts_join(head, removed, tail)
  model.three_counts_join(head, added, tail)
}

proof fn source_is_spliced(
  head: [Cell],
  removed: [Cell],
  tail: [Cell],
  added: [Cell],
  documents: [[u8]],
) {
  spec source = head + removed + tail

  claim is_spliced(
    source,
    documents,
    expand(head, documents).size,
    expand(head + removed, documents).size,
    added,
    head + added + tail,
  )

  prove source[..head.size] == head and source[..head.size + removed.size] == head + removed
}

proof fn split_inclusion_is_real(volume: Volume, name: Str, offset: Int) {
  require volume.has(name)
  claim if volume.maps[volume.directory.ids[name]].is_inside_inclusion(offset) {
    volume.is_inside_inclusion(name, offset)
  }

  map = volume.maps[volume.directory.ids[name]]
  prove every index, end in map.ends {
    if map.extents[index] is :inclusion(_)
        and block_map.end_before(map.ends, index) < offset < end {
      volume.is_inside_inclusion(name, offset)
    }
  } by {
    inclusion_is_one_cell(volume, name, index)
  }
}

proof fn inclusion_is_one_cell(volume: Volume, name: Str, index: Int) {
  spec file = volume.directory.ids[name]
  spec map = volume.maps[file]
  spec log_bytes = volume.disk.bytes(file)
  spec at = cells_of(map.extents[..index], log_bytes).size

  require volume.has(name) and 0 <= index < map.ends.size and map.extents[index] is :inclusion(_)

  claim at < volume.source(name).size
    and volume.offset_of(name, at) == block_map.end_before(map.ends, index)
    and volume.offset_of(name, at + 1) == map.ends[index]

  entry_is_offset(volume, name, index)
  entry_is_offset(volume, name, index + 1)
}

proof fn entry_is_offset(volume: Volume, name: Str, index: Int) {
  spec file = volume.directory.ids[name]
  spec map = volume.maps[file]
  spec log_bytes = volume.disk.bytes(file)
  spec at = cells_of(map.extents[..index], log_bytes).size

  require volume.has(name) and 0 <= index <= map.ends.size

  claim at <= volume.source(name).size
    and volume.offset_of(name, at) == block_map.end_before(map.ends, index)

  spelling.spellings_join(map.extents[..index], map.extents[index..], log_bytes)
  spelling.widths_agree(map.extents[..index], log_bytes, volume.contents.documents)
  block_map.shapes_agree(volume.maps, volume.disk.logs, volume.contents)
  offset_tables.entry_is_right(volume.maps, volume.contents, [], file, index)
}

proof fn loop_is_real(volume: Volume, files: [FileId], shown: [Text], parts: [Part]) {
  require files.size >= 2
    and files[0] == files[files.size - 1]
    and volume.links.is_chain(files[1..])
  require volume.directory.is_named(files[0])
  require shown.size == files.size
    and every i, file in files { volume.directory.names.get(file) == shown[i] }
  require any part in parts {
    part is :include(name) and volume.directory.ids.get(name) == files[1]
  }

  claim volume.is_loop(shown, shown[0], parts) and volume.would_loop(shown[0], parts)

  back.chain_leads_to_its_end(volume.links, volume.contents, files[1..])
  prove every i in 2..shown.size { volume.includes(shown[i - 1], shown[i]) } by {
    prove volume.links.count(files[i - 1], files[i]) > 0
  }
}

// The route leads from the new file down to one that includes the old file.
proof fn superseding_loop_is_real(volume: Volume, from: FileId, route: [FileId], shown: [Text]) {
  spec names = volume.directory.names
  spec user = route[route.size - 1]

  require route.size > 0 and volume.links.is_chain(route) and volume.links.includes(user, from)
  require volume.directory.is_named(from) and volume.directory.is_named(route[0])
  require shown.size == route.size + 1
    and every i, file in [user] + route { names.get(file) == shown[i] }

  claim volume.is_superseding_loop(shown, names[from], names[route[0]])

  users_are_includers(volume, from)
  loop_is_real(volume, [user] + route, shown, [:include(names[route[0]])])
  prove every i, file in route { file != from } by {
    back.no_loops(volume.links, route[i..] + [from])
  }

  prove every i, file in route { volume.directory.is_named(file) } by {
    if i > 0 { prove volume.links.count(route[i - 1], file) > 0 }
  }

  prove every i, name in shown { name != names[from] } by {
    prove name == names[if i == 0 { user } else { route[i - 1] }]
  }
}

// Nothing includes a new file, so it can be in no loop but by including itself.
proof fn new_file_admits(before: Volume, volume: Volume, name: Str, parts: [Part]) {
  require volume.keeps_all_but(before, name) and not before.has(name)
  require before.contents.documents.is_prefix_of(volume.contents.documents)
  require volume.directory.ids.get(name) is some(file)
    and every user: FileId { volume.links.count(user, file) == 0 }
  claim every user: Text { not volume.includes(user, name) }
  claim before.has_targets(parts)
    == (volume.has_targets(parts) and not volume.would_loop(name, parts))
  claim if before.has_targets(parts) {
    volume.source_of(parts) == before.source_of(parts)
      and volume.expand(before.source_of(parts)) == before.expand(before.source_of(parts))
  }

  new = volume.directory.ids[name]
  prove every user, _ in volume.links.users[new] { volume.links.count(user, new) > 0 }
  prove every _, from in volume.directory.ids {
    from == new or not volume.contents.leads_to(from, new)
  } by {
    back.only_higher_ranks_lead_to(volume.links, volume.contents, from, new)
  }

  if before.has_targets(parts) { parts_mean_the_same(before, volume, parts) }
}

proof fn parts_mean_the_same(before: Volume, volume: Volume, parts: [Part]) {
  require before.contents.documents.is_prefix_of(volume.contents.documents)
  require every part in parts {
    if part is :include(target) { before.has(target) and volume.keeps(before, target) }
  }

  decreases parts.size
  claim volume.source_of(parts) == before.source_of(parts)
  claim volume.expand(before.source_of(parts)) == before.expand(before.source_of(parts))

  if parts.last() is some(last) {
    (earlier, cells) =
      (before.source_of(parts[..parts.size - 1]), cells_of_part(last, before.directory))
    parts_mean_the_same(before, volume, parts[..parts.size - 1])
    model.expands_alike(cells, before.contents.documents, volume.contents.documents)
  }
}

proof fn frozen_copy_is_readable(volume: Volume, name: Str) {
  claim if volume.is_frozen(name) { volume.is_readable(name) }

  model.plain_source_keeps_its_size(volume.source(name), volume.contents.documents)
}
