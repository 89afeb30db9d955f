// The private steps that turn an image's files into a volume's. Each file's position in the image
// becomes its FileId.

part of inlay

// Returns none if a name is used twice.
fn directory_of(files: [SavedFile]) -> Directory? {
  claim (result is not none) == have_distinct_names(files)
  claim if result is some(directory) { is_directory_of(directory, files) }

  var directory = Directory()
  for at, file in files {
    invariant is_directory_of(directory, files[..at])

    if directory.ids.has(file.name) { return none }
    _ = directory.add(file.name, file.is_frozen)
  }

  directory
}

spec fn is_directory_of(directory: Directory, files: [SavedFile]) -> Bool {
  directory.names.size == files.size and every at, file in files {
    directory.is_named(at)
      and directory.names[at] == file.name
      and directory.frozen[at] == file.is_frozen
  }
}

// The offset tables are left for the first reader, so a file may be too large to have one.
fn store_all(files: [SavedFile]) -> (Disk, List<BlockMap>) {
  proved require files.size <= 1 << 32
  proved require every file in files { are_inside(file.anchors, file.bytes.size) }

  claim all_spell(result.1, result.0.logs, sources_in(files))
  claim every map in result.1 { map.is_cleared() }
  claim every at, file in files { result.0.logs[at].used == file.bytes.size }
  claim result.0.used == own_bytes_in(files) and result.0.bytes_read == 0

  var disk = Disk(), maps = List<BlockMap>()
  for at, file in files {
    disk.add_file()
    own = disk.store(u32(at), file.bytes)
    maps.push(BlockMap(extents_of(own, file.anchors, proof_only(disk.logs[at]))))
  }

  (disk, maps)
}
