// Counts of headlines, by how much room there is for them.

// A count stops here, and then means "this many or more". One part of a grammar may reach it while
// the count for the whole is exact, as when a long name leaves little room for that part.
pub const ceiling = Int.max_value()

pub type Count = Int where it >= 0

// How many ways there are to finish a headline from some step, for each amount of room.
// `counts[i]` is for a room of `shortest + i` characters, and the last also stands for any more.
pub type Tally { shortest: Size, counts: Frozen<List<Count>> }

// What `within` returns, for the unbounded numbers of a proof.
pub spec fn Tally.at(self, room: Int) -> Int {
  claim 0 <= result <= ceiling

  counts = @counts.value
  if counts.size == 0 or room < @shortest {
    0
  } else {
    counts[min(room - @shortest, counts.size - 1)]
  }
}

pub spec fn total(tallies: [Tally], options: [Size], room: Int) -> Int {
  claim result >= 0

  last = options.last() else return 0
  total(tallies, options[..options.size - 1], room)
    + (if last < tallies.size { tallies[last].at(room) } else { 0 })
}

pub fn Tally.zero() -> Tally { Tally { shortest: 0, counts: Frozen.of([]) } }

// A finished headline can only be finished in one way.
pub fn Tally.one() -> Tally { Tally { shortest: 0, counts: Frozen.of([1]) } }

pub fn Tally.within(self, room: Int) -> Count {
  claim result == @at(room)

  counts = @counts.value
  if counts.is_empty() or room < @shortest { return 0 }
  counts[min(room - @shortest, counts.size - 1)]
}

// Returns the tally for saying so many characters first.
pub fn Tally.after(self, length: Size) -> Tally {
  Tally { shortest: @shortest + length, counts: @counts }
}

// Returns the tally of a choice among some of the tallies, for rooms up to the limit. Its size
// depends on how much the lengths differ, so room beyond the longest costs nothing.
pub fn Tally.of_choice(tallies: [Tally], options: [Size], limit: Size) -> Tally {
  claim every room in 0..=limit {
    result.at(room) == min(total(tallies, options, room), ceiling)
  }

  var shortest = limit, longest: Size = 0
  for done, option in options {
    invariant every seen in options[..done] {
      seen < tallies.size and tallies[seen].only_varies(shortest, longest, limit)
    }

    tally = tallies[option]
    if tally.counts.value.is_empty() or tally.shortest > limit { continue }
    shortest = min(shortest, tally.shortest)
    longest = max(longest, min(limit, tally.shortest + tally.counts.value.size - 1))
  }

  prove every room in 0..=limit {
    total(tallies, options, room)
      == if room < shortest { 0 } else { total(tallies, options, min(room, longest)) }
  } by {
    total_only_varies(tallies, options, shortest, longest, limit, room)
  }

  if longest < shortest { return Tally.zero() }

  var counts = List<Count>.filled(longest - shortest + 1, 0)
  for done, option in options {
    invariant counts.size == longest - shortest + 1
    invariant every i, count in counts {
      count == min(total(tallies, options[..done], shortest + i), ceiling)
    }

    tallies[option].add_to(edit counts, shortest)
  }

  Tally { shortest, counts: Frozen.of(counts) }
}

fn Tally.add_to(self, edit counts: [Count], first_room: Size) {
  claim every i, count in counts { count == min((old counts)[i] + @at(first_room + i), ceiling) }

  for i in 0..counts.size {
    counts[i] += min(@within(first_room + i), ceiling - counts[i])
  }
}

// Whether, up to the limit, the count is 0 below `shortest` and stays the same above `longest`.
spec fn Tally.only_varies(self, shortest: Int, longest: Int, limit: Int) -> Bool {
  @counts.value.size == 0
    or @shortest > limit
    or (shortest <= @shortest and min(limit, @shortest + @counts.value.size - 1) <= longest)
}

proof fn total_only_varies(
  tallies: [Tally],
  options: [Size],
  shortest: Int,
  longest: Int,
  limit: Int,
  room: Int,
) {
  require room <= limit
  require every option in options {
    option < tallies.size and tallies[option].only_varies(shortest, longest, limit)
  }

  claim total(tallies, options, room)
    == if room < shortest { 0 } else { total(tallies, options, min(room, longest)) }

  if options.size > 0 {
    total_only_varies(tallies, options[..options.size - 1], shortest, longest, limit, room)
  }
}
