import inlay { Inclusion, Volume }
import ./samples { doublings, shelf }

fn shelf_with_warning(capacity: Size = 1000) -> Volume {
  var volume = shelf(capacity)
  volume.create("warning", [:bytes("Let it cool.")])
  volume
}

test "the new file is included, live, wherever the superseded one was" {
  var volume = shelf_with_warning()
  expect volume.supersede("notice", "warning") == ["cleaning", "iron"]
  expect volume.read_all("kettle") == "K: Unplug. Let it cool.".bytes
  expect volume.read_all("iron") == "I: Let it cool.".bytes
  expect volume.read_all("kettle-v1") == "K: Unplug. Wait 5 min.".bytes
  expect volume.read_all("notice") == "Wait 5 min.".bytes
  expect volume.where_used("warning") == ["cleaning", "iron", "kettle"]

  volume.write("warning", [:bytes("Hot!")])
  expect volume.read_all("kettle") == "K: Unplug. Hot!".bytes
  volume.destroy("notice")
  expect volume.destroy("warning") fails :in_use(["cleaning", "iron"])
}

test "superseding works on a full volume, reads nothing and remembers nothing" {
  var volume = shelf_with_warning(capacity: 59), by_hand = shelf_with_warning()
  bytes_read = volume.bytes_read()
  volume.supersede("notice", "warning")
  expect volume.bytes_used() == 59 and volume.bytes_read() == bytes_read

  by_hand.write("cleaning", [:bytes("Unplug. "), :include("warning")])
  by_hand.write("iron", [:bytes("I: "), :include("warning")])
  expect volume.save() == by_hand.save()

  expect volume.supersede("notice", "warning").is_empty()
  volume.create("fan", [:include("notice")])
  expect volume.read_all("fan") == "Wait 5 min.".bytes
}

test "superseding changes nothing if a file is missing, unused or its own successor" {
  var volume = shelf_with_warning()
  image = volume.save()
  expect volume.supersede("toaster", "fan") fails :not_found("toaster")
  expect volume.supersede("notice", "toaster") fails :not_found("toaster")
  expect volume.supersede("toaster", "toaster") fails :not_found("toaster")
  expect volume.supersede("notice", "notice").is_empty()
  expect volume.supersede("warning", "notice").is_empty()
  expect volume.save() == image
}

test "an empty file can be superseded, or supersede another, and each inclusion keeps its place" {
  var volume = Volume(1000)
  volume.create("e")
  volume.create("n", [:bytes("N")])
  volume.create("m", [
    :include("e"),
    :bytes("a"),
    :include("e"),
    :include("n"),
    :include("e"),
    :bytes("b"),
  ])
  expect volume.supersede("e", "n") == ["m"]
  expect volume.read_all("m") == "NaNNNb".bytes
  expect volume.inclusions("m")
    == [0, 2, 3, 4].map(offset => Inclusion { name: "n", offset, size: 1 })

  volume.supersede("n", "e")
  expect volume.read_all("m") == "ab".bytes
  volume.write("e", [:bytes("-")])
  expect volume.read_all("m") == "-a---b".bytes
}

test "a frozen copy can supersede a file, or be superseded" {
  var volume = shelf_with_warning()
  volume.freeze("notice", "notice-v1")
  volume.supersede("notice", "notice-v1")
  volume.write("notice", [:bytes("Wait 30 min.")])
  expect volume.read_all("iron") == "I: Wait 5 min.".bytes

  expect volume.supersede("notice-v1", "notice") == ["cleaning", "iron"]
  expect volume.read_all("iron") == "I: Wait 30 min.".bytes
  expect volume.read_all("notice-v1") == "Wait 5 min.".bytes
  expect volume.write("notice-v1", []) fails :frozen("notice-v1")
}

test "superseding can make a file too large, and mend it" {
  var volume = doublings("a", 62)
  volume.create("two", [:bytes("yz")])
  expect volume.supersede("0", "two") == ["1"]
  expect volume.size("61") == 1 << 62
  expect volume.size("62") fails :too_large("62")

  expect volume.supersede("two", "0") == ["1"]
  expect volume.size("62") == 1 << 62
  expect volume.read("62", (1 << 62) - 1, 2) == "a".bytes
}

test "a file that's too large can supersede another, or be superseded" {
  var volume = doublings("a", 62)
  volume.write("0", [:bytes("ab")])
  volume.create("notice", [:bytes("Hot!")])
  volume.create("manual", [:bytes("<"), :include("notice"), :bytes(">")])
  expect volume.supersede("notice", "62") == ["manual"]
  expect volume.size("manual") fails :too_large("manual")

  expect volume.supersede("62", "notice") == ["manual"]
  expect volume.read_all("manual") == "<Hot!>".bytes
}

test "superseding a file with one that includes it is refused as a loop, and changes nothing" {
  var volume = shelf()
  volume.create("box", [:include("kettle")])
  image = volume.save()
  expect volume.supersede("notice", "iron") fails :would_loop(["iron", "iron"])
  expect volume.supersede("notice", "box") fails :would_loop([
    "cleaning", "box", "kettle", "cleaning",
  ])
  expect volume.save() == image and volume.included_by("notice") == ["cleaning", "iron"]
}

test "a file can be superseded with one that it includes" {
  var volume = shelf()
  expect volume.supersede("cleaning", "notice") == ["kettle"]
  expect volume.read_all("kettle") == "K: Wait 5 min.".bytes
  expect volume.read_all("cleaning") == "Unplug. Wait 5 min.".bytes
}

test "a notice is wrapped by superseding it first, and then including it" {
  var volume = Volume(100)
  volume.create("n", [:bytes("Wait")])
  volume.create("m", [:bytes("K:"), :include("n")])
  volume.create("w", [:bytes("Hot."), :include("n")])
  expect volume.supersede("n", "w") fails :would_loop(["w", "w"])
  volume.exclude("w", "n")
  expect volume.supersede("n", "w") == ["m"]
  volume.append("w", [:include("n")])
  expect volume.read_all("m") == "K:Hot.Wait".bytes
}

test "superseding back moves all of the new file's users, and not just those that it gained" {
  var volume = Volume(100)
  volume.create("old", [:bytes("O")])
  volume.create("new", [:bytes("N")])
  volume.create("a", [:include("old")])
  volume.create("b", [:include("new")])
  expect volume.supersede("old", "new") == ["a"]
  expect volume.supersede("new", "old") == ["a", "b"]
  expect volume.read_all("a") == "O".bytes and volume.read_all("b") == "O".bytes
  volume.destroy("new")
}
