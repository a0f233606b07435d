// Spots claims such as "free shipping" in a headline that's read a piece at a time. Claims match as
// whole words, whatever their case and whatever punctuation comes between the words.

import ./words { gap, simplified }

// All that has to be remembered about the text so far, which is how much of a claim it ends with.
pub type State = Size

// An Aho-Corasick automaton over the bytes of simplified text. It has a state for each way that a
// claim can begin. State 0 has matched nothing, and state 1 just the gap before a first word.
pub type Spotter { nodes: List<Node> }

type Node {
  next: [State; 256] = [0; 256],
  claims: List<Size> = [],  // Those that have just been made, on reaching this node.
}

// What a state has matched.
type Prefix {
  size: Size,
  last: u8,
  claims: List<Size>,  // Those that begin with it.
  fallback: State,     // The state for the longest of its endings that has one.
}

pub fn Spotter.new(wordings: [Text]) -> Spotter {
  patterns = wordings.map(wording => words.spaced(wording))
  var nodes: List<Node> = [Node {}]
  nodes[0].next[gap] = 1

  var prefixes: List<Prefix> = [
    Prefix { size: 0, last: 0, claims: [], fallback: 0 },
    Prefix { size: 1, last: gap, claims: List.filled_by(patterns.size, i => i), fallback: 0 },
  ]

  // A state's fallback always comes before it, and so has its node already.
  while nodes.size < prefixes.size { nodes.push(next_node(patterns, nodes, edit prefixes)) }
  Spotter { nodes }
}

// Builds the node of the first state that has none, and adds the states that are one byte longer.
fn next_node(patterns: [List<u8>], nodes: [Node], edit prefixes: List<Prefix>) -> Node {
  prefix = copy prefixes[nodes.size]

  // Where no claim goes on, a state does as its fallback does.
  var node = copy nodes[prefix.fallback]
  node.claims.extend(prefix.claims.filter(i => patterns[i].size == prefix.size))
  for code in 0..256 {
    byte = u8(code)
    going_on = prefix.claims.filter(i => patterns[i].get(prefix.size) == byte)
    if byte == gap and prefix.last == gap {
      node.next[byte] = nodes.size
    } else if not going_on.is_empty() {
      prefixes.push(Prefix {
        size: prefix.size + 1,
        last: byte,
        claims: going_on,
        fallback: node.next[byte],
      })

      node.next[byte] = prefixes.size - 1
    }
  }

  node
}

pub fn Spotter.start(self) -> State { @nodes[0].next[gap] }

// Reads more simplified text. Returns none if that completes a claim that isn't supported.
pub fn Spotter.advance(self, from: State, text: [u8], is_supported: [Bool]) -> State? {
  var state = from
  for byte in text {
    state = @nodes[state].next[byte]
    if byte == gap and @nodes[state].claims.any(made => not is_supported[made]) { return none }
  }

  state
}

pub fn Spotter.may_end(self, state: State, is_supported: [Bool]) -> Bool {
  @advance(state, [gap], is_supported) is not none
}

// Returns whether a whole headline makes only claims that are supported.
pub fn Spotter.allows(self, headline: Str, is_supported: [Bool]) -> Bool {
  @advance(@start(), simplified(headline), is_supported) is some(state)
    and @may_end(state, is_supported)
}
