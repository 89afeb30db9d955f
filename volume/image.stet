// The bytes that a volume is saved as. README.md gives their layout.

import crc
import ./block_map { FileId }

const signature = "INLAYVOL"
const version = 1

// An inclusion, which comes after this many of its file's own bytes. Its target is a position in
// the image's list of files.
pub data Anchor { offset: Size, target: FileId }

// A file as an image holds it. Its runs are gone, since they would tell how it was edited.
pub data SavedFile { name: Text, is_frozen: Bool, bytes: List<u8>, anchors: List<Anchor> }

pub fn encode(files: [SavedFile]) -> List<u8> {
  var image = List<u8>()
  image.extend(signature)
  image.put_le64(version)
  image.put_le64(u64(files.size))
  for file in files { put_file(edit image, file) }
  image.put_le32(crc.crc32(0, image))
  image
}

fn put_file(edit image: List<u8>, file: SavedFile) {
  put_sized(edit image, file.name)
  image.push(if file.is_frozen { 1 } else { 0 })
  put_sized(edit image, file.bytes)
  image.put_le64(u64(file.anchors.size))
  for anchor in file.anchors {
    image.put_le64(u64(anchor.offset))
    image.put_le64(anchor.target)
  }
}

fn put_sized(edit image: List<u8>, bytes: [u8]) {
  image.put_le64(u64(bytes.size))
  image.extend(bytes)
}

// Returns an image's files, or none if it's damaged. It doesn't compare their names.
pub fn decode(image: [u8]) -> List<SavedFile>? {
  check_value = try image.le32(image.size - 4)
  body = image[..image.size - 4]
  if check_value != crc.crc32(0, body) { return none }

  var reader = Reader { rest: try body.strip_prefix(signature) }
  if reader.number() != version { return none }
  files = try reader.files()
  if reader.rest.is_empty() and files.all(file => file.is_sound(files.size)) { files } else { none }
}

// Whether a file's inclusions are allowed, in an image that has this many files.
fn SavedFile.is_sound(self, file_count: Size) -> Bool {
  var done = 0
  for anchor in @anchors {
    if anchor.offset < done or anchor.target >= file_count { return false }
    done = anchor.offset
  }

  done <= @bytes.size and (@anchors.is_empty() or not @is_frozen)
}

// Nothing is reserved for a count that's read, since it may be far more than the image holds.
type Reader { rest: [u8] }

fn Reader.files(edit self) -> List<SavedFile>? {
  count = try @number()
  var files = List<SavedFile>()
  for _ in 0..count { files.push(try @file()) }
  files
}

fn Reader.file(edit self) -> SavedFile? {
  name = try (try @sized()).into_text()
  is_frozen = try @flag()
  bytes = try @sized()
  SavedFile { name, is_frozen, bytes, anchors: try @anchors() }
}

fn Reader.anchors(edit self) -> List<Anchor>? {
  count = try @number()
  var anchors = List<Anchor>()
  for _ in 0..count { anchors.push(try @anchor()) }
  anchors
}

fn Reader.anchor(edit self) -> Anchor? {
  offset = try @number()
  Anchor { offset, target: try FileId.of(try @number()) }
}

fn Reader.sized(edit self) -> List<u8>? {
  size = try @number()
  bytes = copy try @rest.slice(0, size)
  @rest = @rest[size..]
  bytes
}

fn Reader.flag(edit self) -> Bool? {
  byte = try @rest.first()
  @rest = @rest[1..]
  if byte <= 1 { byte == 1 } else { none }
}

// A number that's too large for a Size can't be right for any field.
fn Reader.number(edit self) -> Size? {
  number = try @rest.le64(0)
  @rest = @rest[8..]
  Size.of(number)
}
