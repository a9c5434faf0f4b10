// Rules about several calls on a queue.

import ./radix_heap { RadixHeap }

// A look gives the key that a removal would have given in its place, and that one after it gives.
pub fn a_look_foretells_a_removal(take queue: RadixHeap) -> Bool {
  claim result

  var unseen = copy queue
  seen = queue.peek_key()
  instead = unseen.pop()
  afterward = queue.pop()
  seen == instead?.key and seen == afterward?.key
}
