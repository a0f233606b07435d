// Spots claims such as "free shipping" in a headline that's read a piece at a time. Claims match as
// whole words, whatever their case and whatever punctuation comes between the words.

import ./words { gap, simplified }

// All that has to be remembered about the text so far, which is how much of a claim it ends with.
pub type State = Size

// An Aho-Corasick automaton over the bytes of simplified text. State 0 has matched nothing.
pub type Spotter { nodes: List<Node> }

type Node {
  next: [State; 256] = [0; 256],
  claims: List<Size> = [],  // Those that have just been made, on reaching this node.
}

pub fn Spotter.new(claims: [Text]) -> Spotter {
  var spotter = Spotter { nodes: [Node {}] }
  for position, wording in claims {
    var state: State = 0
    for byte in simplified(" {wording} ") { state = spotter.grow(state, byte) }
    spotter.nodes[state].claims.push(position)
  }

  spotter.add_fallbacks()
  spotter
}

// Returns the state that follows this one in the trie, adding it if it's new.
fn Spotter.grow(edit self, state: State, byte: u8) -> State {
  if @nodes[state].next[byte] == 0 {
    added = @nodes.size
    @nodes.push(Node {})
    @nodes[state].next[byte] = added
    if byte == gap { @nodes[added].next[gap] = added }
  }

  @nodes[state].next[byte]
}

// Where the trie has no way on, a state does as its longest suffix in the trie does.
fn Spotter.add_fallbacks(edit self) {
  var waiting = Deque<(State, State)>()
  waiting.push_back((@start(), 0))
  while waiting.pop_front() is some((state, suffix)) {
    fallback = copy @nodes[suffix]
    edit node = @nodes[state]
    node.claims.extend(fallback.claims)
    for byte in 0..256 {
      if node.next[byte] == 0 {
        node.next[byte] = fallback.next[byte]
      } else if node.next[byte] != state {
        waiting.push_back((node.next[byte], fallback.next[byte]))
      }
    }
  }
}

pub fn Spotter.start(self) -> State { @nodes[0].next[gap] }

// Reads more simplified text. Returns none if that completes a claim that isn't supported.
pub fn Spotter.advance(self, from: State, text: [u8], is_supported: [Bool]) -> State? {
  var state = from
  for byte in text {
    state = @nodes[state].next[byte]
    if byte == gap and @nodes[state].claims.any(made => not is_supported[made]) { return none }
  }

  state
}

pub fn Spotter.may_end(self, state: State, is_supported: [Bool]) -> Bool {
  @advance(state, [gap], is_supported) is not none
}

// Returns whether a whole headline makes only claims that are supported.
pub fn Spotter.allows(self, headline: Str, is_supported: [Bool]) -> Bool {
  @advance(@start(), simplified(headline), is_supported) is some(state)
    and @may_end(state, is_supported)
}
