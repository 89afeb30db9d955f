import inlay { Volume }
import ./samples { doublings }

test "a file can be created, listed and destroyed" {
  var volume = Volume(100)
  volume.create("pump", [:bytes("Prime it.")])
  volume.create("drill")
  expect volume.list() == ["drill", "pump"] and volume.size("pump") == 9
  expect volume.create("pump") fails :already_exists("pump")

  volume.destroy("pump")
  expect not volume.has("pump")
  expect volume.size("pump") fails :not_found("pump")
  expect volume.destroy("pump") fails :not_found("pump")
}

test "a file whose size wouldn't fit in an Int is refused" {
  var volume = doublings("a", 62)
  expect volume.create("63", [:include("62"), :include("62")]) fails :too_large("63")
  expect not volume.has("63")
}

test "a missing file can't be included" {
  var volume = Volume(10)
  expect volume.create("pump", [:bytes("a"), :include("notice")]) fails :not_found("notice")
  expect volume.list().is_empty() and volume.bytes_used() == 0
}

test "a full volume has room again once a file is destroyed" {
  var volume = Volume(10)
  volume.create("pump", [:bytes("Prime it.")])
  expect volume.create("drill", [:bytes("Unplug it.")]) fails :full(9)
  expect volume.list() == ["pump"]

  volume.destroy("pump")
  volume.create("drill", [:bytes("Unplug it.")])
  expect volume.bytes_used() == 10
}

test "names are compared and sorted byte for byte, and there are no folders" {
  var volume = Volume(100)
  volume.create("n", [:bytes("!")])
  for name in ["\u{e9}", "a/b", "e\u{301}", "a", "B", "b"] { volume.create(name, [:include("n")]) }
  expect volume.where_used("n") == ["B", "a", "a/b", "b", "e\u{301}", "\u{e9}"]
  volume.destroy("a")
  expect volume.read_all("a/b") == "!".bytes
}
