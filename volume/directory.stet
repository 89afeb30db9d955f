// The files' names, the FileId that each one stands for, and which of them are frozen copies.

import ./file_id { FileId }

pub type Directory {
  pub readonly ids: Map<Text, FileId> = Map(),
  pub readonly names: List<Text> = [],
  pub readonly frozen: List<Bool> = [],
  vacant: List<FileId> = [],
}
  claim @frozen.size == @names.size
  // No two names lead to one file.
  claim every name, file in @ids { file < @names.size and @names[file] == name }
  claim @ids.size + @vacant.size == @names.size <= 1 << 32
  claim every file in @vacant { file < @names.size and @ids.get(@names[file]) != file }
  claim every i, file in @vacant {
    every j in 0..i { @vacant[j] != file }
  }

pub fn Directory.new() -> Directory { Directory {} }

pub spec fn Directory.is_named(self, file: Int) -> Bool {
  0 <= file < @names.size and @ids.get(@names[file]) is some(found) and found == file
}

// Gives a new name a vacant FileId, or else the next one.
pub fn Directory.add(edit self, name: Str, is_frozen: Bool) -> FileId {
  proved require not @ids.has(name)

  claim @ids.get(name) == result and not (old self).is_named(result)
  claim every other: Text { other == name or @ids.get(other) == (old @ids).get(other) }
  claim every other in 0..@names.size {
    @is_named(other) == (other == result or (old self).is_named(other))
  }

  claim @frozen[result] == is_frozen
  claim every other, was_frozen in old @frozen { other == result or @frozen[other] == was_frozen }
  claim result <= old @names.size and @names.size == max(old @names.size, result + 1)

  file = @vacant.pop() else u32(@names.size)
  if file == @names.size {
    @names.push(name)
    @frozen.push(is_frozen)
  } else {
    @names[file] = name
    @frozen[file] = is_frozen
  }

  @ids[name] = file
  file
}

pub fn Directory.remove(edit self, file: FileId) {
  proved require @is_named(file)

  claim @names == old @names and @frozen == old @frozen and not @ids.has(@names[file])
  claim every other: Text {
    other == @names[file] or @ids.get(other) == (old @ids).get(other)
  }

  claim every other in 0..@names.size {
    @is_named(other) == (other != file and (old self).is_named(other))
  }

  @ids.swap_remove(@names[file])
  @vacant.push(file)
}
