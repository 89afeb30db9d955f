// Laws that involve both saving and loading. This file has no "pub module" line, so the package's
// users can't import it.

import crc
import ./inlay { Problem, Volume, loaded_files_read_the_same, saved_files_have_no_loop }
import ./volume/image as images

// Every volume loads back as the same files, if the capacity is enough for its bytes.
pub fn whole_volume_loads_back(edit volume: Volume, capacity: Size) -> ProofOnly<Bool>
    fails Problem {
  require capacity >= volume.bytes_used()
  claim succeeds and result

  image = volume.save()
  proof if images.decode(image) is some(files) { saved_files_have_no_loop(volume, files) }
  loaded = Volume.load(image, capacity)
  proof loaded_files_read_the_same(loaded, volume)
  proof_only(
    every name: Text {
      if volume.has(name) { loaded.has_same_file(volume, name) } else { not loaded.has(name) }
    }
  )
}

// So do the named files and all that they include, and no others come with them.
pub fn named_files_load_back(edit volume: Volume, names: [Text], capacity: Size) -> ProofOnly<Bool>
    fails Problem {
  require capacity >= volume.bytes_used() and names.all(name => volume.has(name))
  claim succeeds and result

  image = volume.save_only(names)
  proof if images.decode(image) is some(files) { saved_files_have_no_loop(volume, files) }
  loaded = Volume.load(image, capacity)
  proof loaded_files_read_the_same(loaded, volume)
  proof_only(
    every name: Text {
      if any chosen in names { volume.leads_to(chosen, name) } {
        loaded.has_same_file(volume, name)
      } else {
        not loaded.has(name)
      }
    }
  )
}

// A good image with any one byte changed is damaged.
pub proof fn changed_byte_is_noticed(image: [u8], changed: [u8], at: Int, byte: u8) {
  require 0 <= at < image.size and byte != image[at] and changed == image.with_item_at(at, byte)
  claim images.decode(image) is none or images.decode(changed) is none

  if at < image.size - 4 { crc.crc32_shows_change(0, image[..image.size - 4], at, byte) }
}

// So is one that's cut short or added to, whatever its last four bytes then are.
pub proof fn changed_length_is_noticed(shorter: [u8], longer: [u8]) {
  require shorter.is_prefix_of(longer) and shorter.size < longer.size
  claim images.decode(shorter) is none or images.decode(longer) is none
}
