// Ids for new captures. They're random, because a gap in a sequence would show a reader that a
// capture is hidden from them, and the ids on each side of the gap would show its address.

// An upload's ids all come from one block, so that they share a few pages of the index.
const block_size = 1_024

// Older ids came from a sequence, and are below this. JavaScript's numbers are exact to twice it.
const lowest = 1 << 52

// The ids that some of an upload's captures get don't depend on how many others it has.
pub fn draw(count: Size) -> List<Int> {
  require count <= block_size
  claim result.size == count and result.all_distinct(id => id)
  claim every id in result { 1 << 52 <= id < 1 << 53 }

  drawn = Random.bytes(8).be64(0) else panic("eight bytes were drawn")
  first = lowest + Int(drawn % (lowest / block_size)) * block_size
  var ids = List.filled_by(block_size, place => first + place)
  for place in 0..count { ids.swap(place, place + Random.below(block_size - place)) }
  ids.truncate(count)
  ids
}
