import inlay { Volume }
import ./samples { doublings, manuals, shelf }

fn shelf_or_its_loaded_copy() -> Volume {
  var volume = shelf()
  if each(false, true) { Volume.load(volume.save(), capacity: 100) } else { volume }
}

test "a frozen copy outlasts changes to its sources, and their destruction" {
  var volume = manuals()
  volume.freeze("drill", "drill-v1")
  volume.write("notice", [:bytes("Very hot!")])
  expect volume.read_all("drill-v1") == "Drill <Hot!>Hot!.".bytes
  for name in ["drill", "pump", "chapter", "notice"] { volume.destroy(name) }
  expect volume.read_all("drill-v1") == "Drill <Hot!>Hot!.".bytes
}

test "freezing never overwrites a file" {
  var volume = manuals()
  name = each("drill", "pump")
  expect volume.freeze("drill", name) fails :already_exists(_)
}

test "a copy that won't fit is refused before anything is read" {
  var volume = doublings("a", 62)
  expect volume.freeze("62", "copy") fails :full(_)
  expect volume.bytes_read() == 0 and not volume.has("copy")
}

test "any change to a frozen copy is refused as frozen, ahead of any other refusal" {
  var volume = shelf_or_its_loaded_copy()
  expect volume.append("kettle-v1", [:bytes("x")]) fails :frozen("kettle-v1")
  expect volume.erase("kettle-v1", 0, 0) fails :frozen("kettle-v1")
  expect volume.insert("kettle-v1", 99, [:bytes("x")]) fails :frozen("kettle-v1")
  expect volume.replace("kettle-v1", 0, 1, [:include("toaster")]) fails :frozen("kettle-v1")
  expect volume.write("kettle-v1", [:include("kettle-v1")]) fails :frozen("kettle-v1")
  expect volume.exclude("kettle-v1", "toaster") fails :frozen("kettle-v1")
  expect volume.read_all("kettle-v1") == "K: Unplug. Wait 5 min.".bytes
}

test "a frozen copy can be included and destroyed, which frees its name for an ordinary file" {
  var volume = shelf_or_its_loaded_copy()
  volume.create("box", [:include("kettle-v1")])
  expect volume.destroy("kettle-v1") fails :in_use(["box"])
  volume.destroy("box")
  volume.destroy("kettle-v1")
  volume.create("kettle-v1", [:bytes("a")])
  volume.append("kettle-v1", [:bytes("b")])
  expect volume.read_all("kettle-v1") == "ab".bytes
}

test "a copy of a frozen copy or of an empty file is frozen too" {
  var volume = shelf_or_its_loaded_copy()
  volume.create("blank")
  original = each("kettle-v1", "blank")
  volume.freeze(original, "copy")
  expect volume.write("copy", []) fails :frozen("copy")
  expect volume.create("copy") fails :already_exists("copy")
  expect volume.read_all("copy") == volume.read_all(original)
}

test "a frozen copy takes capacity for every byte that it shows" {
  var volume = Volume(13)
  volume.create("n", [:bytes("Hot!")])
  volume.create("m", [:include("n"), :bytes("-"), :include("n")])
  expect volume.freeze("m", "v1") fails :full(1)
  expect not volume.has("v1")

  volume.erase("m", 4, 1)
  volume.freeze("m", "v1")
  expect volume.bytes_used() == 12
  volume.write("n", [:bytes("Cold!")])
  expect volume.bytes_used() == 13
  expect volume.read_all("m") == "Cold!Cold!".bytes and volume.read_all("v1") == "Hot!Hot!".bytes
}
