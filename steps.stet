// The private steps that a volume's calls are made of. Each leaves the volume whole, unlike those
// in changing.stet.

part of inlay

fn Volume.find(self, name: Str) -> FileId fails Problem {
  @directory.ids.get(name) else fail :not_found(name)
}

// Finds a file that's about to be changed. This comes before any other check on the change.
fn Volume.find_writable(self, name: Str) -> FileId fails Problem {
  file = @find(name)
  if @directory.frozen[file] { fail :frozen(name) }
  file
}

fn Volume.names_of(self, files: [FileId]) -> List<Text> {
  proved require every file in files { file < @maps.size }

  files.map(file => @directory.names[file])
}

fn Volume.sorted_names(self, files: [FileId]) -> List<Text> {
  proved require every file in files { @directory.is_named(file) }

  claim result.size == files.size
  claim every name: Text {
    result.has(name) == (@directory.ids.get(name) is some(file) and files.has(file))
  }

  @names_of(files).sorted()
}

// Finds a file, and brings its offset table up to date.
fn Volume.open(edit self, name: Str) -> FileId fails Problem {
  file = @find(name)
  _ = @measure(file)
  file
}

fn Volume.measure(edit self, file: FileId) -> Int fails Problem {
  proved require file < @maps.size

  claim @contents == old @contents
    and identical(@directory, old @directory)
    and identical(@disk, old @disk)
    and have_same_extents(@maps, old @maps)
  claim identical(@links, old @links) and keeps_measured_maps(old @maps, @maps)
  claim fails == (@contents.documents[file].size > Int.max_value())
  claim if succeeds {
    @maps[file].known_size() == result and result == @contents.documents[file].size
  }

  proof block_map.shapes_agree(@maps, @disk.logs, @contents)
  measurement = offset_tables.measure(edit @maps, file, @contents)
  :fits(size) = measurement else fail :too_large(@directory.names[file])
  size
}

// Works out what taking a range out of a measured file would do, and changes nothing.
fn Volume.plan_cut(self, file: FileId, start: Int, end: Int) -> Cut fails Problem {
  spec name = @directory.names[file]

  proved require @directory.is_named(file)
  proved require @maps[file].known_size() is some(size) and 0 <= start <= end <= size

  claim if succeeds {
    @maps[file].is_cut(result, start, end, @disk.bytes(file))
      and run_bytes(result.removed) <= own_size(@source(name))
  } else {
    fails :inside_inclusion(_)
      and (@is_inside_inclusion(name, start) or @is_inside_inclusion(name, end))
  }

  cut = @maps[file].plan_cut(start, end, proof_only(@disk.logs[file])) catch split {
    // Either end of the range may be the one that splits it.
    proof {
      split_inclusion_is_real(self, name, start)
      split_inclusion_is_real(self, name, end)
    }

    fail :inside_inclusion(@directory.names[split.target])
  }

  proof cut_makes_room(self, name, cut, start, end, [])
  cut
}

// Makes every check on a change before any of it is done. The change adds the parts, keeps this
// many expanded bytes, and frees this many stored ones.
fn Volume.admit(edit self, file: FileId, parts: [Part], kept: Int, freed: Size) fails Problem {
  spec was = old self
  spec name = was.directory.names[file]

  proved require @directory.is_named(file) and kept >= 0

  claim succeeds
    == (was.has_targets(parts)
      and not was.would_loop(name, parts)
      and was.has_room(parts, kept, freed))
  claim if was.has_targets(parts) and was.would_loop(name, parts) { fails :would_loop(_) }
  claim if fails :would_loop(shown) { was.is_loop(shown, name, parts) }
  claim if succeeds { may_hold(@links, @directory, file, parts) }

  claim @contents == old @contents
    and identical(@directory, old @directory)
    and identical(@disk, old @disk)
  claim have_same_extents(@maps, old @maps) and keeps_measured_maps(old @maps, @maps)
  claim identical(@links.users, old @links.users)

  (targets, stored) = @resolve(parts)
  proof maps_follow_contents(@maps, @disk.logs, @links, @contents)
  @links.rank_above(file, targets, @maps) catch found {
    shown = @names_of(found.files)
    proof loop_is_real(was, found.files, shown, parts)
    fail :would_loop(shown)
  }

  prove every target in targets { not @contents.leads_to(target, file) } by {
    back.only_higher_ranks_lead_to(@links, @contents, target, file)
  }

  @check_space(Int.of(stored - freed) else fail :too_large(@directory.names[file]))

  var size = i128(kept) + stored
  for at, target in targets {
    invariant size == kept + stored + @contents.total_size(targets[..at])

    size += @measure(target)
  }

  if size > Int.max_value() { fail :too_large(@directory.names[file]) }
}

// Checks that all of one file's users can include another. Ranking the first file above the second
// settles that in one search, where asking for each user could take a search apiece.
fn Volume.admit_successor(edit self, from: FileId, to: FileId) fails Problem {
  spec was = old self

  proved require @directory.is_named(from) and @directory.is_named(to) and from != to

  claim if was.contents.leads_to(to, from) {
    fails :would_loop(shown)
      and was.is_superseding_loop(shown, was.directory.names[from], was.directory.names[to])
  } else {
    succeeds and @links.may_include(from, to)
  }

  claim @keeps_contents(was) and identical(@disk, was.disk)

  proof maps_follow_contents(@maps, @disk.logs, @links, @contents)
  @links.rank_above(from, [to], @maps) catch found {
    // The old file is at both ends of what was found. The real loop closes at its user instead.
    route = found.files[1..found.files.size - 1]
    proof back.chain_leads_to_its_end(@links, @contents, found.files[1..])
    shown = @names_of([route[route.size - 1]] + route)
    proof superseding_loop_is_real(was, from, route, shown)
    fail :would_loop(shown)
  }

  proof back.only_higher_ranks_lead_to(@links, @contents, to, from)
}

// Has all of a file's users include its admitted successor instead.
fn Volume.redirect(edit self, users: [FileId], from: FileId, to: FileId) {
  proved require @links.may_include(from, to) and @directory.is_named(to)
  proved require every user: FileId { users.has(user) == @links.includes(user, from) }

  claim @contents.sources == all_redirected(old @contents.sources, from, to)
  claim identical(@disk, old @disk) and identical(@directory, old @directory)

  spec sources = all_redirected(@contents.sources, from, to)
  proof maps_follow_contents(@maps, @disk.logs, @links, @contents)
  proof counts_are_small(self, from)
  proof counts_are_small(self, to)
  offset_tables.prepare_redirect(edit @maps, @links, from, to, @contents)
  spec before = @maps
  for at, user in users {
    invariant @maps.size == before.size and every file, map in @maps {
      map.has_table_of(before[file])
        and if users[..at].has(u32(file)) {
          map.extents == redirected(before[file].extents, from, to)
        } else {
          map.extents == before[file].extents
        }
    }

    @maps[user].redirect(from, to)
  }

  proof block_map.redirected_maps_agree(before, @maps, from, to, @disk.logs, @contents.sources)
  @links.redirect(from, to)
  proof model.redirecting_keeps_all_counts(@contents.sources, from, to)
  proof back.mirrored_sources_are_layered(@links, sources)
  @contents = proof_only(Contents.of(sources, @links.heights()))
}

// Returns the files that these parts include, and how many bytes of their own they have.
fn Volume.resolve(self, parts: [Part]) -> (List<FileId>, i128) fails Problem {
  claim if @has_targets(parts) { succeeds } else { fails :not_found(_) }
  claim if succeeds { @are_targets(result.0, parts) }
  claim if succeeds {
    (targets, stored) = result
    0 <= stored <= 1 << 96
      and stored == own_size(@source_of(parts))
      and stored + @contents.total_size(targets) == @expand(@source_of(parts)).size
      and every target in targets { target < @maps.size }
  }

  var targets = List<FileId>(), stored = i128(0)
  for at, part in parts {
    invariant @has_targets(parts[..at]) and @are_targets(targets, parts[..at])
    invariant 0 <= stored <= at * Size.max_items()
    invariant stored == own_size(@source_of(parts[..at]))
    invariant stored + @contents.total_size(targets) == @expand(@source_of(parts[..at])).size
    invariant every target in targets { target < @maps.size }

    proof {
      model.counts_join(@source_of(parts[..at]), cells_of_part(part, @directory))
      model.expansions_join(
        @source_of(parts[..at]),
        cells_of_part(part, @directory),
        @contents.documents,
      )
      if part is :bytes(bytes) { model.bytes_expand_to_themselves(bytes, @contents.documents) }
    }

    match part {
      :bytes(bytes) => stored += bytes.size
      :include(name) => targets.push(@find(name))
    }
  }

  (targets, stored)
}

spec fn Volume.are_targets(self, files: [FileId], parts: [Part]) -> Bool {
  (every part in parts {
    if part is :include(name) { @directory.ids.get(name) is some(file) and files.has(file) }
  })
    and every file in files {
      any part in parts { part is :include(name) and @directory.ids.get(name) == file }
    }
}

// Whether every file that the parts include exists, and is ranked below this one.
spec fn may_hold(links: Links, directory: Directory, file: FileId, parts: [Part]) -> Bool {
  every part in parts {
    if part is :include(name) {
      directory.ids.get(name) is some(target) and links.may_include(file, target)
    }
  }
}

fn Volume.check_space(self, growth: Int) fails Problem {
  free = @capacity - @disk.used
  if growth > free { fail :full(growth - free) }
}

// Adds an empty file.
fn Volume.add_file(edit self, name: Str, is_frozen: Bool) -> FileId {
  proved require not @has(name)

  claim @keeps_all_but(old self, name)
  claim @directory.ids.get(name) == result and @source(name) == [] and @is_frozen(name) == is_frozen
  claim @disk.used == old @disk.used and (old @disk.logs).is_prefix_of(@disk.logs)
  claim @disk.bytes_read == old @disk.bytes_read
  claim (old @contents.documents).is_prefix_of(@contents.documents)
  claim (old @maps).is_prefix_of(@maps)
  claim every user: FileId { @links.count(user, result) == 0 }

  file = @directory.add(name, is_frozen)
  if file == @maps.size {
    @maps.push(BlockMap())
    @disk.add_file()
    @links.add_file()
    @contents = proof_only(@contents.with_empty_file())
  }

  file
}

// Removes a file that nothing includes.
fn Volume.remove_file(edit self, file: FileId) {
  proved require @directory.is_named(file) and every user: FileId { @links.count(user, file) == 0 }

  claim @keeps_all_but(old self, (old @directory.names)[file])
    and not @has((old @directory.names)[file])

  proof spelling.counts_agree(@maps[file].extents, @disk.bytes(file))
  discard_all(edit @disk, edit @links, file, @maps[file].extents)
  @maps[file] = BlockMap()
  proof unused_file_may_change(old self, @maps, file)
  @contents = proof_only(rewritten(@contents, @links, file, []))
  @directory.remove(file)
}
