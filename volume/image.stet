// The bytes that a volume is saved as. README.md gives their layout.

import crc
import ./block_map { FileId }

const signature = "INLAYVOL"
const version = 1

// An inclusion, which comes after this many of its file's own bytes. Its target is a position in
// the image's list of files.
pub data Anchor { offset: Size, target: FileId }

// A file as an image holds it. Its runs are gone, since they would tell how it was edited.
pub data SavedFile { name: Text, is_frozen: Bool, bytes: List<u8>, anchors: List<Anchor> }

pub fn encode(files: [SavedFile]) -> List<u8> {
  var image = List<u8>()
  image.extend(signature)
  image.put_le64(version)
  image.put_le64(u64(files.size))
  for file in files { put_file(edit image, file) }
  image.put_le32(crc.crc32(0, image))
  image
}

fn put_file(edit image: List<u8>, file: SavedFile) {
  put_sized(edit image, file.name)
  image.push(if file.is_frozen { 1 } else { 0 })
  put_sized(edit image, file.bytes)
  image.put_le64(u64(file.anchors.size))
  for anchor in file.anchors {
    image.put_le64(u64(anchor.offset))
    image.put_le64(anchor.target)
  }
}

fn put_sized(edit image: List<u8>, bytes: [u8]) {
  image.put_le64(u64(bytes.size))
  image.extend(bytes)
}
