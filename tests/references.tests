import ./samples { manuals }

test "a writer can ask where a file is used" {
  volume = manuals()
  expect volume.included_by("notice") == ["chapter", "drill"]
  expect volume.where_used("notice") == ["chapter", "drill", "pump"]
  expect volume.where_used("pump").is_empty()
  expect volume.where_used("saw") fails :not_found("saw")
}

test "a file can't be destroyed until the last file that includes it is gone" {
  var volume = manuals()
  expect volume.destroy("notice") fails :in_use(["chapter", "drill"])
  volume.destroy("drill")
  volume.destroy("pump")
  expect volume.destroy("notice") fails :in_use(["chapter"])
  expect volume.read_all("chapter") == "<Hot!>".bytes
  volume.destroy("chapter")
  volume.destroy("notice")
  expect volume.bytes_used() == 0
}
