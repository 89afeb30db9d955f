// A file's position in each of the volume's lists. It's reused after the file is destroyed.
pub type FileId = u32
