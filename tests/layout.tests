// Writes images as another tool would, from README.md's layout. It shares no code with the package.

import ./model { Model }

// Each inclusion is an offset and a file's position.
pub data Entry {
  name: List<u8>,
  kind: u8 = 0,
  bytes: List<u8> = [],
  inclusions: List<(u64, u64)> = [],
}

pub fn entry(name: Str, bytes: Str = "", inclusions: [(u64, u64)] = [], kind: u8 = 0) -> Entry {
  Entry { name: name.bytes, kind, bytes: bytes.bytes, inclusions }
}

pub fn number(n: u64) -> List<u8> { List.filled_by(8, place => u8.wrap(n >> (8 * place))) }

pub fn header(count: u64, version: u64 = 1) -> List<u8> {
  concat(["INLAYVOL", number(version), number(count)])
}

pub fn Entry.written(self) -> List<u8> {
  concat([
    number(u64(@name.size)),
    @name,
    [@kind],
    number(u64(@bytes.size)),
    @bytes,
    number(u64(@inclusions.size)),
    @inclusions.flat_map(((offset, position)) => number(offset) + number(position)),
  ])
}

pub fn with_check_value(bytes: [u8]) -> List<u8> {
  var sum = ~u32(0)
  for byte in bytes {
    sum ^= byte
    for _ in 0..8 {
      sum = (sum >> 1) ^ (if sum % 2 == 1 { 0xedb8_8320 } else { 0 })
    }
  }

  concat([bytes, number(~sum)[..4]])
}

expect with_check_value("123456789")[9..] == [0x26, 0x39, 0xf4, 0xcb]

pub fn image_of(entries: [Entry]) -> List<u8> {
  with_check_value(header(u64(entries.size)) + entries.flat_map(file => file.written()))
}

// The image of these files of a plain volume, in this order.
pub fn plain_image(model: Model, names: [Text]) -> List<u8> {
  image_of(names.map(name => {
    var file = entry(name, kind: if model.frozen.has(name) { 1 } else { 0 })
    for cell in model.files[name] {
      match cell {
        :byte(byte) => file.bytes.push(byte)
        :include(target) => {
          position = names.find(target) else panic("{target} was left out")
          file.inclusions.push((u64(file.bytes.size), u64(position)))
        }
      }
    }

    file
  }))
}
