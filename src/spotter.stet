// Spots claims such as "free shipping" in a headline that's read a piece at a time. Claims match as
// whole words, whatever their case and whatever punctuation comes between the words.

part spotter_proof

import ./words { Signs, extended, gap, makes, reading_for, simple, with_byte, words_in }

// All that has to be remembered about the text so far, which is how much of a claim it ends with.
pub type State = Size

// An Aho-Corasick automaton over the bytes of simplified text. It has a state for each way that a
// claim can begin. State 0 has matched nothing, and state 1 just the gap before a first word.
pub type Spotter {
  nodes: List<Node>,
  pub readonly signs: Signs,  // How the text that it reads has to be simplified.
  pub readonly wordings: ProofOnly<List<Text>>,
  prefixes: ProofOnly<List<Prefix>>,
}
  claim @nodes.size == @prefixes.size
    and are_nodes(patterns_of(@wordings, @signs), @prefixes, @nodes)
  claim @prefixes.size >= 2 and @nodes[0].next[gap] == 1 and @prefixes[1].text == [gap]
  claim every wording in @wordings { reading_for(wording) == @signs }

type Node {
  next: [State; 256] = [0; 256],
  claims: List<Size> = [],  // Those that have just been made, on reaching this node.
}

// What a state has matched.
type Prefix {
  text: ProofOnly<List<u8>>,
  size: Size,
  last: u8,
  claims: List<Size>,  // Those that begin with it.
  fallback: State,     // The state for the longest of its endings that has one.
}

pub fn Spotter.new(wordings: [Text], signs: Signs) -> Spotter {
  proved require every wording in wordings { reading_for(wording) == signs }
  claim result.wordings == wordings

  patterns = wordings.map(wording => words.spaced(wording, signs))
  var nodes: List<Node> = [Node {}]
  nodes[0].next[gap] = 1

  var prefixes: List<Prefix> = [
    Prefix { text: proof_only([]), size: 0, last: 0, claims: [], fallback: 0 },
    Prefix {
      text: proof_only([gap]),
      size: 1,
      last: gap,
      claims: List.filled_by(patterns.size, i => i),
      fallback: 0,
    },
  ]

  // A state's fallback always comes before it, and so has its node already.
  while nodes.size < prefixes.size {
    // Each node that's been added is finished.
    invariant are_prefixes(patterns, prefixes) and are_nodes(patterns, prefixes, nodes)

    nodes.push(next_node(patterns, nodes, edit prefixes))
  }

  prove patterns == patterns_of(wordings, signs)
  Spotter { nodes, signs, wordings: proof_only(wordings), prefixes: proof_only(prefixes) }
}

// Builds the node of the first state that has none, and adds the states that are one byte longer.
fn next_node(patterns: [List<u8>], nodes: [Node], edit prefixes: List<Prefix>) -> Node {
  proved require 1 <= nodes.size < prefixes.size
  proved require are_prefixes(patterns, prefixes) and are_nodes(patterns, prefixes, nodes)
  claim (old prefixes).is_prefix_of(prefixes) and are_prefixes(patterns, prefixes)
  claim is_node(patterns, prefixes, prefixes[nodes.size].text, result)

  prefix = copy prefixes[nodes.size]

  // Where no claim goes on, a state does as its fallback does.
  var node = copy nodes[prefix.fallback]
  node.claims.extend(prefix.claims.filter(i => patterns[i].size == prefix.size))
  for code in 0..256 {
    invariant (old prefixes).is_prefix_of(prefixes) and are_prefixes(patterns, prefixes)
    invariant every b in 0..code {
      stands_for(patterns, prefixes, node.next[b], with_byte(prefix.text, u8(b)))
    }

    byte = u8(code)
    going_on = prefix.claims.filter(i => patterns[i].get(prefix.size) == byte)
    proof reads_a_byte(
      patterns,
      prefix.text[1..],
      prefixes[prefix.fallback].text,
      prefixes[node.next[byte]].text,
      byte,
    )
    if byte == gap and prefix.last == gap {
      node.next[byte] = nodes.size
    } else if not going_on.is_empty() {
      prefixes.push(Prefix {
        text: proof_only(prefix.text + [byte]),
        size: prefix.size + 1,
        last: byte,
        claims: going_on,
        fallback: node.next[byte],
      })

      node.next[byte] = prefixes.size - 1
    }
  }

  node
}

pub fn Spotter.start(self) -> State { @nodes[0].next[gap] }

// Reads more simplified text. Returns none if that completes a claim that isn't supported.
pub fn Spotter.advance(self, from: State, text: [u8], is_supported: [Bool]) -> State? {
  claim result == @after(from, text, is_supported)

  var state = from
  for done, byte in text {
    invariant @after(from, text[..done], is_supported) == state

    state = @nodes[state].next[byte]
    if byte == gap and @nodes[state].claims.any(made => not is_supported[made]) { return none }
  }

  state
}

// Whether each claim that a headline makes is supported.
pub spec fn is_honest(headline: [u8], wordings: [Text], is_supported: [Bool]) -> Bool {
  every i, wording in wordings { is_supported.get(i) == true or not makes(headline, wording) }
}

// What `advance` returns, for the unbounded texts of a proof.
pub spec fn Spotter.after(self, from: State, text: [u8], is_supported: [Bool]) -> State? {
  byte = text.last() else return from
  before = try @after(from, text[..text.size - 1], is_supported)
  state = (try @nodes.get(before)).next[byte]
  if byte == gap and any made in (try @nodes.get(state)).claims { is_supported.get(made) != true } {
    none
  } else {
    state
  }
}
