// How a list that's charged to the memory limit grows.
//
// A block that a list has outgrown is only used again for another of its size, so the limit has to
// cover every block that the list ever had. If it doubled by itself, they could come to four times
// the most that it holds.

// Returns how much room to reserve before adding an item to a list that never has more than `most`.
// Its blocks grow eightfold and end at `most`, so together they're less than 8/7 of that.
pub fn room_to_reserve(size: Size, most: Int) -> Int {
  var block = most
  while block / 8 >= max(size + 1, 8) { block /= 8 }
  block - size
}
