import inlay { Inclusion, Part, Volume }
import ./samples { doublings, manuals }

test "edits use the offsets that a reader sees" {
  var volume = manuals()
  volume.insert("drill", 12, [:bytes(" and ")])
  volume.replace("notice", 0, 1, [:bytes("Very h")])
  volume.erase("drill", 1, 4)
  volume.append("drill", [:include("pump")])
  expect volume.read_all("drill") == "D <Very hot!> and Very hot!.Pump <Very hot!>".bytes
}

test "erasing a whole inclusion takes it out, and leaves the included file alone" {
  var volume = manuals()
  volume.erase("pump", 4, 7)
  expect volume.read_all("pump") == "Pump".bytes and volume.read_all("chapter") == "<Hot!>".bytes
  expect volume.included_by("chapter") == ["drill"]
}

test "a notice can't be edited through a manual" {
  var volume = manuals()
  expect volume.insert("pump", 6, [:bytes("x")]) fails :inside_inclusion("chapter")
  expect volume.erase("drill", 0, 13) fails :inside_inclusion("notice")
  expect volume.read_all("drill") == "Drill <Hot!>Hot!.".bytes
}

test "an edit can't reach past the end" {
  var volume = manuals()
  expect volume.erase("notice", each(1, Int.max_value()), each(4, Int.max_value())) fails :past_end(
    4
  )
}

test "an edit beside an empty inclusion keeps it" {
  var volume = manuals()
  volume.write("notice", [])
  volume.replace("chapter", 0, 1, [:bytes("[")])
  volume.replace("chapter", 1, 1, [:bytes("]")])
  volume.insert("chapter", 1, [:bytes("!")])
  volume.write("notice", [:bytes("Hot")])
  expect volume.read_all("chapter") == "[Hot!]".bytes
}

test "a full volume still takes an edit that needs no more room" {
  var volume = Volume(4)
  volume.create("notice", [:bytes("Hot!")])
  volume.replace("notice", 1, 1, [:bytes("i")])
  expect volume.append("notice", [:bytes("!")]) fails :full(1)
  expect volume.read_all("notice") == "Hit!".bytes
}

test "a file can grow to the largest Int, and no further" {
  var volume = doublings("a", 62)
  for level in 0..62 { volume.append("62", [:include("{level}")]) }
  expect volume.size("62") == Int.max_value()
  expect volume.append("62", [:bytes("b")]) fails :too_large("62")
  expect volume.read("62", Int.max_value() - 2, Int.max_value()) == "aa".bytes
}

test "an edit is refused for its range, then a missing name, then a loop, and then for space" {
  var volume = Volume(6)
  volume.create("n", [:bytes("Hot!")])
  volume.create("m", [:bytes("<"), :include("n"), :bytes(">")])
  parts = [Part.bytes("xyz"), :include("m"), :include("gone")]
  expect volume.insert("m", 7, parts) fails :past_end(6)
  expect volume.insert("m", 2, parts) fails :inside_inclusion("n")
  expect volume.insert("m", 1, parts) fails :not_found("gone")
  expect volume.insert("m", 1, parts[..2]) fails :would_loop(["m", "m"])
  expect volume.insert("m", 1, parts[..1]) fails :full(3)
  expect volume.read_all("m") == "<Hot!>".bytes

  volume.insert("m", 1, [:include("n")])
  expect volume.read_all("m") == "<Hot!Hot!>".bytes
}

test "an erase takes out an empty inclusion inside its range, and keeps those at its edges" {
  var volume = Volume(100)
  volume.create("e")
  volume.create("m", [:include("e"), :bytes("a"), :include("e"), :bytes("b"), :include("e")])
  volume.erase("m", 0, 2)
  expect volume.inclusions("m") == List.filled(2, Inclusion { name: "e", offset: 0, size: 0 })
  expect volume.destroy("e") fails :in_use(["m"])
  volume.write("e", [:bytes("!")])
  expect volume.read_all("m") == "!!".bytes
}
