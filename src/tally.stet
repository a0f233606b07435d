// Counts of headlines, by how much room there is for them.

// A count stops here, and then means "this many or more". One part of a grammar may reach it while
// the count for the whole is exact, as when a long name leaves little room for that part.
pub const ceiling = Int.max_value()

pub type Count = Int where it >= 0

// How many ways there are to finish a headline from some step, for each amount of room.
// `counts[i]` is for a room of `shortest + i` characters, and the last also stands for any more.
pub type Tally { shortest: Size, counts: Frozen<List<Count>> }

pub fn Tally.zero() -> Tally { Tally { shortest: 0, counts: Frozen.of([]) } }

// A finished headline can only be finished in one way.
pub fn Tally.one() -> Tally { Tally { shortest: 0, counts: Frozen.of([1]) } }

pub fn Tally.within(self, room: Int) -> Count {
  counts = @counts.value
  if counts.is_empty() or room < @shortest { return 0 }
  counts[min(room - @shortest, counts.size - 1)]
}

// Returns the tally for saying so many characters first.
pub fn Tally.after(self, length: Size) -> Tally {
  Tally { shortest: @shortest + length, counts: @counts }
}

// Returns the tally of a choice among some of the tallies, for rooms up to the limit. Its size
// depends on how much the lengths differ, so a generous limit costs nothing.
pub fn Tally.of_choice(tallies: [Tally], options: [Size], limit: Size) -> Tally {
  var shortest = limit, longest: Size = 0
  for option in options {
    tally = tallies[option]
    if tally.counts.value.is_empty() or tally.shortest > limit { continue }
    shortest = min(shortest, tally.shortest)
    longest = max(longest, min(limit, tally.shortest + tally.counts.value.size - 1))
  }

  if longest < shortest { return Tally.zero() }

  var counts = List<Count>.filled(longest - shortest + 1, 0)
  for option in options { tallies[option].add_to(edit counts, shortest) }
  Tally { shortest, counts: Frozen.of(counts) }
}

fn Tally.add_to(self, edit counts: [Count], first_room: Size) {
  for i in 0..counts.size {
    counts[i] += min(@within(first_room + i), ceiling - counts[i])
  }
}
