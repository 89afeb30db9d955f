import inlay { Inclusion, Problem, Volume }
import ./samples { manuals }

test "a writer can ask where a file is used" {
  volume = manuals()
  expect volume.included_by("notice") == ["chapter", "drill"]
  expect volume.where_used("notice") == ["chapter", "drill", "pump"]
  expect volume.where_used("pump").is_empty()
  expect volume.where_used("saw") fails :not_found("saw")
}

test "a file can't be destroyed until the last file that includes it is gone" {
  var volume = manuals()
  expect volume.destroy("notice") fails :in_use(["chapter", "drill"])
  volume.destroy("drill")
  volume.destroy("pump")
  expect volume.destroy("notice") fails :in_use(["chapter"])
  expect volume.read_all("chapter") == "<Hot!>".bytes
  volume.destroy("chapter")
  volume.destroy("notice")
  expect volume.bytes_used() == 0
}

test "one corrected notice appears in every manual" {
  var volume = manuals()
  notice = each("Very hot!", "Icy!", "")
  volume.write("notice", [:bytes(notice)])
  expect volume.read_all("drill") == "Drill <{notice}>{notice}.".bytes
  expect volume.read_all("pump") == "Pump <{notice}>".bytes
}

test "a loop is refused and shown, and changes nothing" {
  var volume = manuals()
  expect volume.write("notice", [:bytes("See "), :include("pump")]) fails :would_loop([
    "notice", "pump", "chapter", "notice",
  ])
  expect volume.write("notice", [:include("drill")]) fails :would_loop([
    "notice", "drill", "notice",
  ])
  expect volume.create("saw", [:include("saw")]) fails :would_loop(["saw", "saw"])
  expect volume.read_all("pump") == "Pump <Hot!>".bytes
  expect volume.where_used("pump").is_empty() and not volume.has("saw")
}

test "an inclusion can be turned around once it's gone" {
  var volume = manuals()
  volume.write("pump", [:bytes("Pump")])
  volume.write("notice", [:include("pump")])
  expect volume.read_all("drill") == "Drill <Pump>Pump.".bytes
}

test "a file's inclusions are listed where they now appear" {
  var volume = manuals()
  volume.append("notice", [:bytes("!")])
  expect volume.inclusions("drill") == [
    Inclusion { name: "chapter", offset: 6, size: 7 },
    Inclusion { name: "notice", offset: 13, size: 5 },
  ]
}

test "a notice can be withdrawn from every file, and then destroyed" {
  var volume = manuals()
  volume.append("chapter", [:include("notice")])
  expect volume.exclude("pump", "notice") == 0
  expect volume.included_by("notice").map(user => volume.exclude(user, "notice")) == [2, 1]
  volume.destroy("notice")
  expect volume.read_all("drill") == "Drill <>.".bytes and volume.size("pump") == 7
}

test "a chain far deeper than the stack can be built, read, changed and refused a loop" {
  depth = 100_000
  var volume = Volume(1 << 20)
  volume.create("0", [:bytes("()")])
  for level in 1..=depth {
    volume.create("{level}", [:bytes("()")])
    volume.insert("{level - 1}", 1, [:include("{level}")])
  }

  expect volume.size("0") == 2 * (depth + 1)
  volume.write("{depth}", [:bytes("x")])
  expect volume.read_all("0") == "{"(".repeat(depth)}x{")".repeat(depth)}".bytes

  shown = ["{depth}"] + List.filled_by(depth + 1, level => "{level}")
  expect volume.append("{depth}", [:include("0")]) fails Problem.would_loop(shown)
}
