import inlay { Volume }
import ./samples { doublings, manuals }

test "every range of a manual reads as the expanded document" {
  var volume = manuals()
  expanded = "Drill <Hot!>Hot!."
  expect volume.read_all("drill") == expanded.bytes
  for start in 0..=expanded.size {
    for end in start..=expanded.size {
      before = volume.bytes_read()
      expect volume.read("drill", start, end - start) == expanded.bytes[start..end]
      expect volume.bytes_read() - before == end - start
    }
  }
}

test "a read stops at the end of the file" {
  var volume = Volume(100)
  volume.create("pump", [:bytes("Prime it.")])
  expect volume.read("pump", 1, 4) == "rime".bytes
  expect volume.read("pump", 6, Int.max_value()) == "it.".bytes
  expect volume.read("pump", each(9, 10, Int.max_value()), each(0, 1, Int.max_value())).is_empty()
}

test "read_into leaves the rest of the buffer alone" {
  var volume = manuals(), buffer = [u8('-'); 6]
  expect volume.read_into("pump", 8, edit buffer) == 3
  expect buffer[..] == "t!>---".bytes
}

test "a file streams through one buffer, and each read counts just the bytes that it got" {
  var volume = Volume(100)
  volume.create("n", [:bytes("Hot!")])
  volume.create("m", [:bytes("<"), :include("n"), :include("n"), :bytes(">")])
  reads = [(0, 4, "<Hot"), (4, 4, "!Hot"), (8, 2, "!>--"), (10, 0, "----"), (99, 0, "----")]
  for (offset, count, held) in reads {
    var buffer = [u8('-'); 4]
    before = volume.bytes_read()
    expect volume.read_into("m", offset, edit buffer) == count
    expect buffer[..] == held.bytes and volume.bytes_read() == before + count
  }

  var empty = List<u8>()
  expect volume.read_into("m", 0, edit empty) == 0
  expect volume.bytes_read() == 10
}

test "seeking exabytes into a file reads only the bytes asked for" {
  var volume = doublings("abcd", 60)
  expect volume.size("60") == 1 << 62
  expect volume.read("60", (1 << 61) - 2, 5) == "cdabc".bytes
  expect volume.bytes_read() == 5
}

test "a read isn't held up by 2^100 inclusions of an empty file" {
  var volume = doublings("", 100)
  volume.create("manual", [:bytes("a"), :include("100"), :bytes("b")])
  expect volume.read_all("manual") == "ab".bytes
}
