// Why the automaton agrees with a plain search. After any text, its state is the longest ending of
// that text with which a wording begins. So a wording that has just been said is an ending of the
// state.

part of spotter

spec fn patterns_of(wordings: [Text], reading: Reading) -> [List<u8>] {
  wordings.map(wording => words_in(wording, reading))
}

spec fn is_ending(ending: [u8], text: [u8]) -> Bool {
  ending.size <= text.size and text[text.size - ending.size..] == ending
}

// Whether no wording begins with a longer ending of the text than this one. A final gap always
// counts.
spec fn is_longest(patterns: [List<u8>], ending: [u8], text: [u8]) -> Bool {
  is_ending(ending, text)
    and (ending.size > 0 or text.last() != gap)
    and every pattern in patterns {
      every size in ending.size + 1..=pattern.size { not is_ending(pattern[..size], text) }
    }
}

spec fn stands_for(patterns: [List<u8>], prefixes: [Prefix], state: State, text: [u8]) -> Bool {
  state < prefixes.size and is_longest(patterns, prefixes[state].text, text)
}

spec fn is_among(positions: [Size], i: Int) -> Bool {
  any position in positions { position == i }
}

spec fn are_ended(patterns: [List<u8>], text: [u8], ended: [Size]) -> Bool {
  (every i in ended { i < patterns.size })
    and every i, pattern in patterns { is_among(ended, i) == is_ending(pattern, text) }
}

spec fn is_node(patterns: [List<u8>], prefixes: [Prefix], text: [u8], node: Node) -> Bool {
  are_ended(patterns, text, node.ended) and every b in 0..256 {
    stands_for(patterns, prefixes, node.next[b], with_byte(text, u8(b)))
  }
}

spec fn are_nodes(patterns: [List<u8>], prefixes: [Prefix], nodes: [Node]) -> Bool {
  nodes.size <= prefixes.size
    and every state, node in nodes { is_node(patterns, prefixes, prefixes[state].text, node) }
}

spec fn Prefix.is_right(self, patterns: [List<u8>]) -> Bool {
  @text.size == @size
    and @text.last() == @last
    and (every i in @begun { i < patterns.size })
    and every i, pattern in patterns { is_among(@begun, i) == @text.is_prefix_of(pattern) }
}

spec fn are_prefixes(patterns: [List<u8>], prefixes: [Prefix]) -> Bool {
  every state in 1..prefixes.size {
    prefixes[state].is_right(patterns)
      and prefixes[state].suffix_link < state
      and is_longest(
        patterns,
        prefixes[prefixes[state].suffix_link].text,
        prefixes[state].text[1..],
      )
  }
}

// The state holds all of the text that matters for the next byte.
proof fn reads_a_byte(patterns: [List<u8>], text: [u8], state: [u8], next: [u8], byte: u8) {
  require is_longest(patterns, state, text), is_longest(patterns, next, with_byte(state, byte))
  claim is_longest(patterns, next, with_byte(text, byte))
}

proof fn ends_the_same(patterns: [List<u8>], text: [u8], state: [u8]) {
  require is_longest(patterns, state, text)
  claim every pattern in patterns { is_ending(pattern, text) == is_ending(pattern, state) }
}

pub proof fn reads_in_pieces(
  spotter: Spotter,
  from: Progress,
  first: [u8],
  rest: [u8],
  restriction: Restriction,
) {
  decreases rest.size
  claim spotter.after(from, first + rest, restriction)
    == match spotter.after(from, first, restriction) {
      some(progress) => spotter.after(progress, rest, restriction)
      none => none
    }

  if rest.size > 0 {
    reads_in_pieces(spotter, from, first, rest[..rest.size - 1], restriction)
  }
}

spec fn is_clean(patterns: [List<u8>], text: [u8], is_supported: [Bool]) -> Bool {
  every i, pattern in patterns { is_supported.get(i) == true or not text.contains(pattern) }
}

proof fn contains_one_more(text: [u8], byte: u8, pattern: [u8]) {
  require pattern.size > 0
  claim with_byte(text, byte).contains(pattern)
    == (text.contains(pattern) or is_ending(pattern, with_byte(text, byte)))
}

// A wording of no words is said before anything is read, and is only noticed at the first gap.
proof fn follows_the_text(spotter: Spotter, text: [u8], is_supported: List<Bool>) {
  decreases text.size

  spec patterns = patterns_of(spotter.wordings, spotter.reading)
  spec so_far = extended([gap], text)
  claim match spotter.after(spotter.start(), text, :if_supported(is_supported)) {
    some(progress) => stands_for(patterns, spotter.prefixes, progress.state, so_far)
      and every i, pattern in patterns {
        is_supported.get(i) == true
          or not so_far.contains(pattern)
          or (pattern == [gap] and text.last() != gap)
      }
    none => not is_clean(patterns, so_far, is_supported)
  }

  if text.last() is some(byte) {
    before = text[..text.size - 1]
    follows_the_text(spotter, before, is_supported)
    prove every pattern in patterns {
      so_far.contains(pattern)
        == (extended([gap], before).contains(pattern) or is_ending(pattern, so_far))
    } by {
      contains_one_more(extended([gap], before), byte, pattern)
    }

    if spotter.after(spotter.start(), before, :if_supported(is_supported))
        is some(Progress { state, .. }) {
      next = spotter.prefixes[spotter.nodes[state].next[byte]].text
      reads_a_byte(patterns, extended([gap], before), spotter.prefixes[state].text, next, byte)
      ends_the_same(patterns, so_far, next)
      prove every i in spotter.nodes[spotter.nodes[state].next[byte]].ended {
        i < patterns.size and is_ending(patterns[i], so_far) and so_far.contains(patterns[i])
      }
    }
  }
}

// The position of the last byte of the mention that ends first, or the size if there's no mention.
spec fn first_end(said: [u8], patterns: [List<u8>]) -> Int {
  claim 0 <= result <= said.size
  claim if said.size > 0 { (result < said.size) == has_one(said, patterns) }

  if said.size > 0 and has_one(said, patterns) {
    first_end(said[..said.size - 1], patterns)
  } else {
    said.size
  }
}

proof fn no_mention_ends_sooner(said: [u8], patterns: [List<u8>], at: Int) {
  require 0 <= at < said.size
  decreases said.size
  claim has_one(said[..at + 1], patterns) == (first_end(said, patterns) <= at)

  if at < said.size - 1 { no_mention_ends_sooner(said[..said.size - 1], patterns, at) }
}

// If any two mentions share no word, then one shares none with the mention that ends first.
proof fn first_mention_is_enough(said: [u8], patterns: [List<u8>]) {
  spec end = first_end(said, patterns)
  claim has_two(said, patterns) == (end < said.size and has_one(said[end..], patterns))

  if end < said.size { no_mention_ends_sooner(said, patterns, end) }
  prove every between in 0..said.size {
    if has_one(said[..between + 1], patterns) and has_one(said[between..], patterns) {
      end <= between and has_one(said[end..], patterns)
    }
  } by {
    no_mention_ends_sooner(said, patterns, between)
  }
}

proof fn notices_a_mention(spotter: Spotter, state: State, said: [u8], byte: u8) {
  spec patterns = patterns_of(spotter.wordings, spotter.reading)

  require stands_for(patterns, spotter.prefixes, state, said), not has_one(said, patterns)

  spec next = spotter.nodes[state].next[byte]
  claim stands_for(patterns, spotter.prefixes, next, with_byte(said, byte))
  claim has_one(with_byte(said, byte), patterns)
    == (byte == gap and spotter.nodes[next].ended.size > 0)

  reads_a_byte(patterns, said, spotter.prefixes[state].text, spotter.prefixes[next].text, byte)
  ends_the_same(patterns, with_byte(said, byte), spotter.prefixes[next].text)
  prove every pattern in patterns {
    with_byte(said, byte).contains(pattern) == is_ending(pattern, with_byte(said, byte))
  } by {
    contains_one_more(said, byte, pattern)
  }

  if spotter.nodes[next].ended.first() is some(i) {
    prove is_ending(patterns[i], with_byte(said, byte))
  }
}

// The words that the spotter has read since it last started.
spec fn since_first_mention(said: [u8], patterns: [List<u8>]) -> [u8] {
  if has_one(said, patterns) { said[first_end(said, patterns)..] } else { said }
}

// The spotter objects just when a second mention follows the one that ends first.
proof fn counts_the_mentions(spotter: Spotter, text: [u8]) {
  require spotter.can_check(:once)
  decreases text.size

  spec patterns = patterns_of(spotter.wordings, spotter.reading)
  spec so_far = extended([gap], text)
  spec recent = since_first_mention(so_far, patterns)
  claim match spotter.after(spotter.start(), text, :once) {
    some(progress) => progress.has_mention == has_one(so_far, patterns)
      and stands_for(patterns, spotter.prefixes, progress.state, recent)
      and not has_one(recent, patterns)
    none => has_one(recent, patterns)
  }

  if text.last() is some(byte) {
    before = text[..text.size - 1]
    counts_the_mentions(spotter, before)
    said = extended([gap], before)
    if spotter.after(spotter.start(), before, :once) is some(progress) {
      notices_a_mention(spotter, progress.state, since_first_mention(said, patterns), byte)
    }
  }
}

pub proof fn agrees_with_a_search(spotter: Spotter, headline: [u8], restriction: Restriction) {
  require spotter.can_check(restriction)

  spec text = simple(headline, spotter.reading) + [gap]
  claim (spotter.after(spotter.start(), text, restriction) is not none)
    == spotter.accepts(headline, restriction)

  match restriction {
    :if_supported(is_supported) => follows_the_text(spotter, text, is_supported)
    :once => {
      counts_the_mentions(spotter, text)
      first_mention_is_enough(extended([gap], text), patterns_of(spotter.wordings, spotter.reading))
    }
  }
}
