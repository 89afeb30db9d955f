import ./samples { doublings, manuals }

test "a frozen copy outlasts changes to its sources, and their destruction" {
  var volume = manuals()
  volume.freeze("drill", "drill-v1")
  volume.write("notice", [:bytes("Very hot!")])
  expect volume.read_all("drill-v1") == "Drill <Hot!>Hot!.".bytes
  for name in ["drill", "pump", "chapter", "notice"] { volume.destroy(name) }
  expect volume.read_all("drill-v1") == "Drill <Hot!>Hot!.".bytes
}

test "freezing never overwrites a file" {
  var volume = manuals()
  name = each("drill", "pump")
  expect volume.freeze("drill", name) fails :already_exists(_)
}

test "a copy that won't fit is refused before anything is read" {
  var volume = doublings("a", 62)
  expect volume.freeze("62", "copy") fails :full(_)
  expect volume.bytes_read() == 0 and not volume.has("copy")
}
