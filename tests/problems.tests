// How each refusal reads when it's printed. demo/main.tests has a loop, and a file that's in use.

import inlay { Problem, Volume }
import ./samples { refusal }

fn message_of(call: fn() fails Problem) -> Text? { refusal(call).map(problem => "{problem}") }

test "a problem prints as a sentence that says what's wrong" {
  var volume = Volume(6)
  volume.create("n", [:bytes("Hi")])
  for name in ["m", "k"] { volume.create(name, [:include("n")]) }
  volume.freeze("m", "v1")
  volume.create("d0", [:bytes("a")])

  expect message_of(() => volume.destroy("x")) == "there's no file named x"
  expect message_of(() => volume.create("n")) == "there's already a file named n"
  expect message_of(() => volume.erase("m", 0, 1))
    == "that text is included from n, and has to be edited there"
  expect message_of(() => volume.erase("n", 0, 3)) == "the file ends after 2 bytes"
  expect message_of(() => volume.erase("d0", 0, 3)) == "the file ends after 1 byte"
  expect message_of(() => volume.append("n", [:bytes("xy")]))
    == "the volume is 1 byte short of space"
  expect message_of(() => volume.append("n", [:bytes("xyz")]))
    == "the volume is 2 bytes short of space"
  expect message_of(() => volume.write("v1", [])) == "v1 is a frozen copy, and can't be changed"
  expect message_of(() => { _ = Volume.load([], capacity: 6) })
    == "the image is damaged, or has an unknown version"

  for level in 1..=62 {
    half = "d{level - 1}"
    volume.create("d{level}", [:include(half), :include(half)])
  }

  expect message_of(() => volume.create("d63", [:include("d62"), :include("d62")]))
    == "d63 would expand to 2^63 bytes or more"
}
