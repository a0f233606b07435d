// Why the automaton agrees with a plain search. After any text, its state is the longest ending of
// that text with which a claim begins. So a claim that has just been made is an ending of the
// state.

part of spotter

spec fn patterns_of(wordings: [Text], signs: Signs) -> [List<u8>] {
  wordings.map(wording => words_in(wording, signs))
}

spec fn is_ending(ending: [u8], text: [u8]) -> Bool {
  ending.size <= text.size and text[text.size - ending.size..] == ending
}

// Whether no claim begins with a longer ending of the text than this one. A final gap always
// counts.
spec fn is_longest(patterns: [List<u8>], ending: [u8], text: [u8]) -> Bool {
  is_ending(ending, text)
    and (ending.size > 0 or text.last() != gap)
    and every pattern in patterns {
      every size in ending.size + 1..=pattern.size { not is_ending(pattern[..size], text) }
    }
}

spec fn stands_for(patterns: [List<u8>], prefixes: [Prefix], state: State, text: [u8]) -> Bool {
  state < prefixes.size and is_longest(patterns, prefixes[state].text, text)
}

spec fn lists(claims: [Size], i: Int) -> Bool {
  any listed in claims { listed == i }
}

spec fn has_claims(patterns: [List<u8>], text: [u8], claims: [Size]) -> Bool {
  (every i in claims { i < patterns.size })
    and every i, pattern in patterns { lists(claims, i) == is_ending(pattern, text) }
}

spec fn is_node(patterns: [List<u8>], prefixes: [Prefix], text: [u8], node: Node) -> Bool {
  has_claims(patterns, text, node.claims) and every b in 0..256 {
    stands_for(patterns, prefixes, node.next[b], with_byte(text, u8(b)))
  }
}

spec fn are_nodes(patterns: [List<u8>], prefixes: [Prefix], nodes: [Node]) -> Bool {
  nodes.size <= prefixes.size
    and every state, node in nodes { is_node(patterns, prefixes, prefixes[state].text, node) }
}

spec fn Prefix.is_right(self, patterns: [List<u8>]) -> Bool {
  @text.size == @size
    and @text.last() == @last
    and (every i in @claims { i < patterns.size })
    and every i, pattern in patterns { lists(@claims, i) == @text.is_prefix_of(pattern) }
}

spec fn are_prefixes(patterns: [List<u8>], prefixes: [Prefix]) -> Bool {
  every state in 1..prefixes.size {
    prefixes[state].is_right(patterns)
      and prefixes[state].fallback < state
      and is_longest(patterns, prefixes[prefixes[state].fallback].text, prefixes[state].text[1..])
  }
}

// The state holds all of the text that matters for the next byte.
proof fn reads_a_byte(patterns: [List<u8>], text: [u8], state: [u8], next: [u8], byte: u8) {
  require is_longest(patterns, state, text), is_longest(patterns, next, with_byte(state, byte))
  claim is_longest(patterns, next, with_byte(text, byte))
}

proof fn ends_the_same(patterns: [List<u8>], text: [u8], state: [u8]) {
  require is_longest(patterns, state, text)
  claim every pattern in patterns { is_ending(pattern, text) == is_ending(pattern, state) }
}

pub proof fn reads_in_pieces(
  spotter: Spotter,
  from: Progress,
  first: [u8],
  rest: [u8],
  rule: Rule,
) {
  decreases rest.size
  claim spotter.after(from, first + rest, rule) == match spotter.after(from, first, rule) {
    some(progress) => spotter.after(progress, rest, rule)
    none => none
  }

  if rest.size > 0 {
    reads_in_pieces(spotter, from, first, rest[..rest.size - 1], rule)
  }
}

spec fn is_clean(patterns: [List<u8>], text: [u8], is_supported: [Bool]) -> Bool {
  every i, pattern in patterns { is_supported.get(i) == true or not text.contains(pattern) }
}

proof fn contains_one_more(text: [u8], byte: u8, pattern: [u8]) {
  require pattern.size > 0
  claim with_byte(text, byte).contains(pattern)
    == (text.contains(pattern) or is_ending(pattern, with_byte(text, byte)))
}

// A claim of no words is made before anything is read, and is only noticed at the first gap.
proof fn follows_the_text(spotter: Spotter, text: [u8], is_supported: List<Bool>) {
  decreases text.size

  spec patterns = patterns_of(spotter.wordings, spotter.signs)
  spec so_far = extended([gap], text)
  claim match spotter.after(spotter.start(), text, :if_supported(is_supported)) {
    some(progress) => stands_for(patterns, spotter.prefixes, progress.state, so_far)
      and every i, pattern in patterns {
        is_supported.get(i) == true
          or not so_far.contains(pattern)
          or (pattern == [gap] and text.last() != gap)
      }
    none => not is_clean(patterns, so_far, is_supported)
  }

  if text.last() is some(byte) {
    before = text[..text.size - 1]
    follows_the_text(spotter, before, is_supported)
    prove every pattern in patterns {
      so_far.contains(pattern)
        == (extended([gap], before).contains(pattern) or is_ending(pattern, so_far))
    } by {
      contains_one_more(extended([gap], before), byte, pattern)
    }

    if spotter.after(spotter.start(), before, :if_supported(is_supported))
        is some(Progress { state, .. }) {
      next = spotter.prefixes[spotter.nodes[state].next[byte]].text
      reads_a_byte(patterns, extended([gap], before), spotter.prefixes[state].text, next, byte)
      ends_the_same(patterns, so_far, next)
      prove every made in spotter.nodes[spotter.nodes[state].next[byte]].claims {
        made < patterns.size
          and is_ending(patterns[made], so_far)
          and so_far.contains(patterns[made])
      }
    }
  }
}

pub proof fn agrees_with_a_search(spotter: Spotter, headline: [u8], rule: Rule) {
  require spotter.can_check(rule)
  claim (spotter.after(spotter.start(), simple(headline, spotter.signs) + [gap], rule) is not none)
    == spotter.accepts(headline, rule)

  if rule is :if_supported(is_supported) {
    follows_the_text(spotter, simple(headline, spotter.signs) + [gap], is_supported)
  }
}
