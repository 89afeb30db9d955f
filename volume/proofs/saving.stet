// Lemmas about saving a volume and loading it.

part of inlay

proof fn targets_are_under(volume: Volume, tops: [FileId], user: FileId, target: FileId) {
  require volume.is_under(tops, user) and volume.links.includes(user, target)
  claim volume.is_under(tops, target)

  prove every top in tops {
    if top < volume.maps.size and volume.contents.leads_to(top, user) {
      volume.contents.leads_to(top, target)
    }
  } by {
    model.leads_one_further(volume.contents, top, user, target)
  }
}

proof fn complete_list_has_all(volume: Volume, files: [FileId], top: FileId, file: FileId) {
  require volume.is_complete(files) and files.has(top)
  decreases volume.contents.heights[top]
  claim if volume.contents.leads_to(top, file) { files.has(file) }

  back.mirrored_inclusions(volume.links, volume.contents.sources, top)
  prove every cell in volume.contents.sources[top] {
    if cell is :inclusion(next) and volume.contents.leads_to(next, file) { files.has(file) }
  } by {
    if cell is :inclusion(next) { complete_list_has_all(volume, files, next, file) }
  }
}

proof fn saved_files_are_held(volume: Volume, files: [FileId], saved: [SavedFile]) {
  require volume.is_complete(files) and saved.size == files.size
  require every i, file in files { volume.is_saved_as(file, saved[i], files) }
  claim are_sound(saved) and volume.is_saved_in(saved)
  claim names_in(saved) == files.map(file => volume.directory.names[file])

  sizes = volume.contents.sources.map(source => own_size(source))
  prove every i, file in saved {
    file.fits_among(saved.size)
      and file.bytes.size == sizes[files[i]]
      and volume.named_source(file.name) == with_names(file.source(), names_in(saved))
  } by {
    saved_file_is_held(volume, files, saved, i)
  }

  some_are_no_more_than_all(sizes, files, saved)
}

proof fn saved_file_is_held(volume: Volume, files: [FileId], saved: [SavedFile], at: Int) {
  spec file = saved[at]

  require 0 <= at < saved.size and saved.size == files.size
  require every i, id in files { volume.directory.names.get(id) == saved[i].name }
  require volume.directory.is_named(files[at]) and volume.is_saved_as(files[at], file, files)

  claim file.fits_among(saved.size)
    and file.bytes.size == own_size(volume.contents.sources[files[at]])
  claim volume.named_source(file.name) == with_names(file.source(), names_in(saved))

  source = volume.contents.sources[files[at]]
  images.weave_keeps_counts(file.bytes, file.anchors)
  prove own_size(renumbered(file.source(), files)) == own_size(file.source())
  prove every i, cell in file.source() {
    source[i].with_name(volume.directory.names) == cell.with_name(names_in(saved))
      and (source[i] is :byte(_)) == (cell is :byte(_))
  } by {
    if cell is :inclusion(target) { prove file.source().has(:inclusion(target)) }
  }

  if file.anchors.size > 0 { prove file.source().has(:inclusion(file.anchors[0].target)) }
}

proof fn some_are_no_more_than_all(sizes: [Int], files: [FileId], saved: [SavedFile]) {
  require saved.size == files.size and every size in sizes { size >= 0 }
  require every at, file in files {
    sizes.get(file) == saved[at].bytes.size and every earlier in 0..at { files[earlier] != file }
  }

  decreases files.size
  claim own_bytes_in(saved) <= sizes.sum()

  if files.last() is some(last) {
    some_are_no_more_than_all(
      sizes.with_item_at(last, 0),
      files[..files.size - 1],
      saved[..files.size - 1],
    )
  }
}

proof fn targets_are_anchors(
  files: [SavedFile],
  maps: [BlockMap],
  logs: [Log],
  targets: [[FileId]],
) {
  require are_sound(files)
    and all_spell(maps, logs, sources_in(files))
    and targets.size == files.size
  require every user, map in maps {
    every target: FileId {
      targets[user].count_of(target) == inclusions_of(map.extents, target)
    }
  }

  claim every user, file in files {
    own_size(file.source()) == file.bytes.size
      and (if file.is_frozen { model.is_plain(file.source()) })
      and every target: FileId {
        targets[user].count_of(target) == times_included(file.source(), target)
          and targets[user].has(target) == any anchor in file.anchors { anchor.target == target }
      }
  } by {
    spelling.counts_agree(maps[user].extents, logs[user].bytes())
    images.weave_keeps_counts(file.bytes, file.anchors)
  }

  claim ranking.are_in_range(targets)
  claim sources_in(files).sum(source => own_size(source)) == own_bytes_in(files)
}

proof fn saved_loop_is_real(
  files: [SavedFile],
  targets: [[FileId]],
  found: [FileId],
  shown: [Text],
) {
  require targets.size == files.size and ranking.is_loop_in(targets, found)
  require every user, file in files {
    every target: FileId {
      targets[user].has(target) == any anchor in file.anchors { anchor.target == target }
    }
  }

  require shown.size == found.size and every i, file in found { shown[i] == files[file].name }
  claim have_loop(files, shown)
}

internal proof fn saved_files_have_no_loop(volume: Volume, files: [SavedFile]) {
  require volume.is_saved_in(files)
  claim every shown: List<Text> { not have_loop(files, shown) } by {
    if have_loop(files, shown) { ranks_fall_along(volume, files, shown) }
  }
}

proof fn ranks_fall_along(volume: Volume, files: [SavedFile], shown: [Text]) {
  require volume.holds(files) and shown.size >= 2
  require every i in 1..shown.size { images.have_inclusion(files, shown[i - 1], shown[i]) }
  decreases shown.size
  claim volume.outranks(shown[0], shown[shown.size - 1])

  prove every at, file in files {
    every anchor in file.anchors {
      if anchor.target < files.size { volume.outranks(file.name, files[anchor.target].name) }
    }
  } by {
    saved_inclusion_is_real(volume, files, at, anchor.target)
  }

  if shown.size > 2 { ranks_fall_along(volume, files, shown[..shown.size - 1]) }
}

spec fn Volume.outranks(self, user: Str, name: Str) -> Bool {
  @directory.ids.get(user) is some(high)
    and @directory.ids.get(name) is some(low)
    and @contents.heights[high] > @contents.heights[low]
}

proof fn saved_inclusion_is_real(volume: Volume, files: [SavedFile], at: Int, target: FileId) {
  require volume.holds(files) and 0 <= at < files.size and target < files.size
  require any anchor in files[at].anchors { anchor.target == target }
  claim volume.outranks(files[at].name, files[target].name)

  file = files[at]
  images.weave_keeps_counts(file.bytes, file.anchors)
  prove file.source().has(:inclusion(target))
  if file.source().find(:inclusion(target)) is some(i) {
    prove volume.named_source(file.name)[i] == :inclusion(files[target].name)
    inclusion_has_its_name(volume, file.name, i)
  }
}

proof fn inclusion_has_its_name(volume: Volume, name: Str, at: Int) {
  require 0 <= at < volume.source(name).size
  claim match volume.source(name)[at] {
    :byte(byte) => volume.named_source(name)[at] == :byte(byte)
    :inclusion(target) => volume.directory.is_named(target)
      and volume.named_source(name)[at] == :inclusion(volume.directory.names[target])
      and volume.outranks(name, volume.directory.names[target])
  }

  user = volume.directory.ids[name]
  if volume.source(name)[at] is :inclusion(target) {
    prove volume.links.includes(user, target) and volume.links.count(user, target) > 0
  }
}

internal proof fn loaded_files_read_the_same(loaded: Volume, volume: Volume) {
  require every name: Text {
    if loaded.has(name) { loaded.named_source(name) == volume.named_source(name) }
  }

  claim every name: Text {
    if loaded.has(name) { loaded.document(name) == volume.document(name) }
  } by {
    loaded_file_reads_the_same(loaded, volume, name)
  }
}

proof fn loaded_file_reads_the_same(loaded: Volume, volume: Volume, name: Str) {
  require loaded.has(name) and every other: Text {
    if loaded.has(other) { loaded.named_source(other) == volume.named_source(other) }
  }

  decreases loaded.contents.heights[loaded.directory.ids[name]]
  claim loaded.document(name) == volume.document(name)

  (ours, theirs) = (loaded.contents.documents, volume.contents.documents)
  prove every at, cell in loaded.source(name) {
    cell.expand(ours) == volume.source(name)[at].expand(theirs)
  } by {
    inclusion_has_its_name(loaded, name, at)
    inclusion_has_its_name(volume, name, at)
    if cell is :inclusion(target) {
      loaded_file_reads_the_same(loaded, volume, loaded.directory.names[target])
    }
  }

  model.cells_expand_alike(loaded.source(name), ours, volume.source(name), theirs)
}
