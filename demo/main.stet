// Two manuals share a safety notice, which is then corrected.

import inlay { Volume }

fn main() {
  var volume = Volume(capacity: 1 << 20)
  volume.create("notice", [:bytes("Wait 5 minutes.")])
  volume.create("cleaning", [:bytes("Unplug it. "), :include("notice"), :bytes(" Wipe it down.")])
  volume.create("kettle", [:bytes("KETTLE. "), :include("cleaning")])
  volume.create("iron", [:bytes("IRON. "), :include("notice"), :bytes(" Store it upright.")])
  volume.freeze("kettle", "kettle-v1")

  users = volume.where_used("notice")
  Console.print("Correcting the notice, which is used in {users.join(", ")}")
  volume.replace("notice", offset: 5, count: 1, parts: [:bytes("at least 30")])
  for name in ["kettle", "iron", "kettle-v1"] {
    Console.print("{name}: {volume.read_all(name).utf8_lossy()}")
  }

  before = volume.bytes_read()
  excerpt = volume.read("kettle", offset: 33, count: 10).utf8_lossy()
  Console.print("Seeking to \"{excerpt}\" read {volume.bytes_read() - before} bytes")

  volume.append("notice", [:include("kettle")]) catch problem {
    Console.print("Refused: {problem}")
  }

  volume.destroy("notice") catch problem { Console.print("Refused: {problem}") }
}
