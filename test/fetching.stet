// Supplies a range with the bytes of a file that's in memory, for the checks in this folder.

// The range fails as cut short if it asks for bytes that aren't there.
pub fn part_of(file: [u8], at: Size, size: Size) -> List<u8> {
  copy (file.slice(at, at + size) else [])
}
