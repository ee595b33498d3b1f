// Linear hashing as a textbook has it, apart from the code that it checks.
part of hashing

// A bucket that has been split in this round uses one more bit of the hash.
spec fn textbook_home(hashed: Int, width: Int, next_to_split: Int) -> Int {
  if hashed % width < next_to_split { hashed % (2 * width) } else { hashed % width }
}

proof fn one_more_bit(hashed: Int, width: Int) {
  require hashed >= 0, width > 0

  claim hashed % (2 * width) == hashed % width or hashed % (2 * width) == hashed % width + width
}
