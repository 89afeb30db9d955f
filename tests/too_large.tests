// What can still be done with a file that another's change has pushed to 2^63 bytes or more.

import inlay { Problem, Volume }
import ./samples { add_chain_bottom_up, doublings, numbered }

test "a file that outgrows an Int through another's change says so, until that's undone" {
  var volume = doublings("a", 62)
  volume.write("0", [:bytes("ab")])
  expect volume.read("62", 0, 1) fails :too_large("62")
  expect volume.read("61", 1, 2) == "ba".bytes
  volume.write("0", [:bytes("c")])
  expect volume.size("62") == 1 << 62
  expect volume.read("62", (1 << 62) - 1, 2) == "c".bytes
}

// File "62" is too large, and so is "top", which includes it.
fn overgrown() -> Volume {
  var volume = doublings("a", 62)
  volume.create("notice", [:bytes("Hot!")])
  volume.create("top", [:bytes("<"), :include("notice"), :include("62"), :bytes(">")])
  volume.write("0", [:bytes("ab")])

  // Asking leaves the offset tables partly filled.
  if each(false, true) { expect volume.size("top") fails :too_large("top") }
  volume
}

test "every call that needs its offsets is refused, and changes nothing" {
  var volume = overgrown(), buffer = [u8('-'); 2]
  expect volume.read("top", 0, 1) fails :too_large("top")
  expect volume.read_into("top", 0, edit buffer) fails :too_large("top")
  expect volume.inclusions("top") fails :too_large("top")
  expect volume.append("top", [:bytes("x")]) fails :too_large("top")
  expect volume.erase("top", 0, 1) fails :too_large("top")
  expect volume.freeze("top", "copy") fails :too_large("top")
  expect volume.create("copy", [:include("top")]) fails :too_large("top")
  expect buffer[..] == "--".bytes and not volume.has("copy")

  volume.write("0", [])
  expect volume.read("top", 0, 100) == "<Hot!>".bytes
}

test "it can be rewritten, which mends the files above it too" {
  var volume = overgrown()
  volume.write("62", [:include("1")])
  expect volume.read("top", 0, 100) == "<Hot!abab>".bytes
  expect volume.included_by("61").is_empty()
}

test "an inclusion can be taken out of it" {
  var volume = overgrown()
  expect volume.exclude("top", "notice") == 1
  expect volume.size("top") fails :too_large("top")
  expect volume.exclude("62", "61") == 2
  expect volume.read("top", 0, 100) == "<>".bytes
}

test "it can be destroyed, once nothing includes it" {
  var volume = overgrown()
  expect volume.destroy("62") fails :in_use(["top"])
  volume.destroy("top")
  volume.destroy("62")
  expect volume.where_used("61").is_empty() and volume.bytes_used() == 6

  volume.create("manual", [:include("notice")])
  expect volume.read_all("manual") == "Hot!".bytes
}

test "a notice that's corrected meanwhile appears once the file has shrunk" {
  var volume = overgrown()
  volume.write("notice", [:bytes("Very hot!")])
  volume.write("0", [])
  expect volume.read("top", 0, 100) == "<Very hot!>".bytes
}

// File "62" is too large, and so is each later one, which includes the one before it.
fn overgrown_chain(count: Int) -> Volume {
  var volume = doublings("a", 62)
  add_chain_bottom_up(edit volume, numbered("", count)[63..], [:include("62")])
  volume.write("0", [:bytes("ab")])
  volume
}

test "every size is quick to ask for, in a long chain of files that are too large" {
  count = 100_000
  var built = overgrown_chain(count)
  var volume = Volume.load(built.save(), capacity: 2)
  names = if each(false, true) {
    volume.list()
  } else {
    List.filled_by(count, n => "{count - 1 - n}")
  }

  for name in names {
    if name.to_int() is some(level) and level < 62 {
      expect volume.size(name) == 2 << level
    } else {
      expect volume.size(name) fails Problem.too_large(name)
    }
  }
}

test "a file is refused only for as long as it's too large" {
  var volume = overgrown_chain(100)
  volume.create("z", [:bytes("z")])
  expect volume.size("99") fails :too_large("99")
  volume.erase("0", 0, 1)
  expect volume.size("99") == 1 << 62
  volume.append("0", [:bytes("c")])
  expect volume.size("99") fails :too_large("99")
  volume.supersede("0", "z")
  expect volume.size("99") == 1 << 62
  volume.supersede("z", "0")
  expect volume.size("99") fails :too_large("99")
  volume.exclude("62", "61")
  expect volume.size("99") == 0
  volume.append("62", [:include("60"), :include("60")])
  expect volume.size("99") == 1 << 62
}

type Asking = size | read | edit | freeze | include | supersede

test "any call that needs a size is quick on each file of such a chain, while other files change" {
  count = 100_000
  var volume = overgrown_chain(count)
  asking = each(Asking.all)
  for level in reverse 62..count {
    name = "{level}"
    volume.create("note", [:bytes(name)])
    match asking {
      :size => expect volume.size(name) fails Problem.too_large(name)
      :read => expect volume.read(name, 0, 1) fails Problem.too_large(name)
      :edit => expect volume.erase(name, 0, 1) fails Problem.too_large(name)
      :freeze => expect volume.freeze(name, "copy") fails Problem.too_large(name)
      :include => expect volume.create("copy", [:include(name)]) fails Problem.too_large(name)
      :supersede => expect volume.supersede("note", name).is_empty()
    }

    volume.destroy("note")
    volume.destroy(name)
  }
}
