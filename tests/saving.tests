import codec
import inlay { Part, Volume }
import ./layout { entry, image_of }
import ./samples { shelf }

test "README.md's example has the bytes that it shows" {
  var volume = Volume(10)
  volume.create("b", [:bytes("!")])
  volume.create("a", [:bytes("x"), :include("b"), :bytes("y")])
  expect codec.hex(volume.save())
    == """
      494e4c4159564f4c 0100000000000000 0200000000000000
      0100000000000000 61 00 0200000000000000 7879 0100000000000000
      0100000000000000 0100000000000000
      0100000000000000 62 00 0100000000000000 21 0000000000000000
      f193ed34
      """
      .replace(" ", "")
      .replace("\n", "")
}

test "an image has each file's own bytes once, in order of name" {
  var volume = shelf()
  before = volume.bytes_read()
  expect volume.save() == image_of([
    entry("cleaning", "Unplug. ", [(8, 4)]),
    entry("iron", "I: ", [(3, 4)]),
    entry("kettle", "K: ", [(3, 0)]),
    entry("kettle-v1", "K: Unplug. Wait 5 min.", kind: 1),
    entry("notice", "Wait 5 min."),
  ])
  expect volume.bytes_read() - before == 47
}

test "named files are saved with all that they include, and nothing more" {
  var volume = shelf()
  image = volume.save_only(["kettle"])
  expect image == volume.save_only(["notice", "kettle", "kettle"])
  expect image == image_of([
    entry("cleaning", "Unplug. ", [(8, 2)]),
    entry("kettle", "K: ", [(3, 0)]),
    entry("notice", "Wait 5 min."),
  ])
  expect volume.save_only([]) == image_of([])
}

test "the first missing name is refused" {
  var volume = shelf()
  expect volume.save_only(["kettle", "toaster", "fan"]) fails :not_found("toaster")
}

test "the same files give the same image, with no trace of the edits that led to them" {
  var direct = Volume(10), edited = Volume(100)
  direct.create("e")
  direct.create("m", [:bytes("ab"), :include("e"), :bytes("cd")])

  edited.create("tmp", [:bytes("DRAFT")])
  edited.create("m", [:bytes("aSECRETb")])
  edited.create("e")
  edited.erase("m", 1, 6)
  for part in [Part.include("e"), :bytes("c"), :bytes("d")] { edited.append("m", [part]) }
  edited.destroy("tmp")

  image = edited.save()
  expect image == direct.save()
  expect not image.contains("SECRET") and not image.contains("DRAFT")
}

test "a notice in a thousand manuals is saved once" {
  var volume = Volume(100_000)
  volume.create("notice", [:bytes("!".repeat(100_000))])
  for number in 0..1000 { volume.create("m{number}", [:include("notice")]) }
  expect volume.save().size < 200_000
}
