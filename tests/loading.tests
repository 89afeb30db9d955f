import inlay { Problem, Volume }
import ./layout { entry, image_of }
import ./samples { doublings, shelf }

test "a loaded volume has live inclusions, and the old rules hold on it" {
  var first = shelf()
  var volume = Volume.load(first.save(), capacity: 100)
  expect volume.capacity == 100 and volume.bytes_used() == 47 and volume.bytes_read() == 0

  volume.write("notice", [:bytes("Wait 30 min.")])
  expect volume.read_all("kettle") == "K: Unplug. Wait 30 min.".bytes
  expect volume.read_all("iron") == "I: Wait 30 min.".bytes
  expect volume.read_all("kettle-v1") == "K: Unplug. Wait 5 min.".bytes
  expect first.read_all("kettle") == "K: Unplug. Wait 5 min.".bytes
  expect volume.destroy("notice") fails :in_use(["cleaning", "iron"])
  shown: List<Text> = ["notice", "kettle", "cleaning", "notice"]
  expect volume.append("notice", [:include("kettle")]) fails Problem.would_loop(shown)
}

test "an image loads only with enough capacity for its files' own bytes" {
  var volume = shelf()
  image = volume.save()
  expect Volume.load(image, capacity: 47).bytes_used() == 47
  expect Volume.load(image, capacity: 46) fails :full(1)
  expect Volume.load(image, capacity: 40) fails :full(7)
  expect Volume.load(volume.save_only([]), capacity: 0).list().is_empty()
}

test "one manual loads with just what it includes" {
  var first = shelf()
  volume = Volume.load(first.save_only(["kettle"]), capacity: 100)
  expect volume.list() == ["cleaning", "kettle", "notice"] and volume.bytes_used() == 22
  expect volume.where_used("notice") == ["cleaning", "kettle"]
}

test "an inclusion of an empty file keeps its place" {
  var first = Volume(10)
  first.create("e")
  first.create("m", [:bytes("ab"), :include("e"), :bytes("cd")])
  var volume = Volume.load(first.save(), capacity: 10)
  volume.write("e", [:bytes("!")])
  expect volume.read_all("m") == "ab!cd".bytes
}

test "a volume with a file that's too large to read can be saved and loaded" {
  var first = doublings("a", 62)
  first.write("0", [:bytes("ab")])
  image = first.save()
  expect image.size < 10_000

  var volume = Volume.load(image, capacity: 2)
  expect volume.size("61") == 1 << 62
  expect volume.size("62") fails :too_large("62")
  volume.write("0", [:bytes("z")])
  expect volume.size("62") == 1 << 62
  expect volume.read("62", (1 << 62) - 1, 2) == "z".bytes
}

test "another tool may write the files in any order, and with any names" {
  files = [entry("z", "<>", [(1, 2), (1, 1)]), entry("", "1"), entry("é\n", "2", [(0, 1)])]
  var volume = Volume.load(image_of(files), capacity: 4)
  expect volume.list() == ["", "z", "é\n"] and volume.read_all("z") == "<121>".bytes
}

test "a capacity can be anything from 0 to 2^56" {
  var first = Volume(1 << 56)
  first.create("a", [:bytes("x")])
  image = first.save()
  var volume = Volume.load(image, capacity: 1 << 56)
  expect volume.read_all("a") == "x".bytes
  expect Volume.load(image, capacity: 0) fails :full(1)
}
