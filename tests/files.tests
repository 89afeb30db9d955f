import inlay { Volume }

test "a file can be created, listed and destroyed" {
  var volume = Volume(100)
  volume.create("pump", [:bytes("Prime it.")])
  volume.create("drill")
  expect volume.list() == ["drill", "pump"] and volume.size("pump") == 9
  expect volume.create("pump") fails :already_exists("pump")

  volume.destroy("pump")
  expect not volume.has("pump")
  expect volume.size("pump") fails :not_found("pump")
  expect volume.destroy("pump") fails :not_found("pump")
}

test "a read stops at the end of the file" {
  var volume = Volume(100)
  volume.create("pump", [:bytes("Prime it.")])
  expect volume.read("pump", 1, 4) == "rime".bytes
  expect volume.read("pump", 6, Int.max_value()) == "it.".bytes
  expect volume.read("pump", each(9, 10, Int.max_value()), each(0, 1, Int.max_value())).is_empty()
}

test "a full volume has room again once a file is destroyed" {
  var volume = Volume(10)
  volume.create("pump", [:bytes("Prime it.")])
  expect volume.create("drill", [:bytes("Unplug it.")]) fails :full(9)
  expect volume.list() == ["pump"]

  volume.destroy("pump")
  volume.create("drill", [:bytes("Unplug it.")])
  expect volume.bytes_used() == 10
}

test "names are compared and sorted byte for byte, and there are no folders" {
  var volume = Volume(100)
  volume.create("n", [:bytes("!")])
  for name in ["\u{e9}", "a/b", "e\u{301}", "a", "B", "b"] { volume.create(name, [:include("n")]) }
  expect volume.where_used("n") == ["B", "a", "a/b", "b", "e\u{301}", "\u{e9}"]
  volume.destroy("a")
  expect volume.read_all("a/b") == "!".bytes
}
