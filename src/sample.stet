// Draws different numbers from a range that may be far too large to list.

import random

// Returns `size` different numbers below `count`, or all of them if there are fewer. They're the
// start of a Fisher-Yates shuffle, so a larger sample with the same seed begins with a smaller one.
pub fn draw(count: Int, size: Size, seed: u64) -> List<Int> {
  require count >= 0

  var rng = random.new(seed), deck = Deck {}, drawn = List<Int>()
  for top in 0..min(size, count) {
    picked = top + rng.below(count - top)
    drawn.push(deck.card_at(picked))
    deck.moved[picked] = deck.card_at(top)
  }

  drawn
}

// Each card starts at the position of its own number, so only those that have moved are stored.
type Deck { moved: Map<Int, Int> = Map() }

fn Deck.card_at(self, position: Int) -> Int { @moved.get(position) else position }
