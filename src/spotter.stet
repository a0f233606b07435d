// Spots wordings such as "free shipping" in a headline that's read a piece at a time. They may be
// those of some claims, or of a `once` list. They match as whole words, whatever their case and
// whatever punctuation comes between the words.

part spotter_proof

import ./signs { Reading }
import ./words { extended, gap, has_one, has_two, simple, with_byte, words_in }

// What a headline may say of a spotter's wordings.
pub type Restriction =
  | if_supported(List<Bool>)  // Only those that are marked true.
  | once                      // Any, but not two mentions that share no word.

// How much of a wording the text so far ends with.
pub type State = u32

// All that has to be remembered about the text so far.
pub data Progress { state: State, has_mention: Bool }

// An Aho-Corasick automaton over the bytes of simplified text. It has a state for each way that a
// wording can begin. State 0 has matched nothing, and state 1 just the gap before a first word.
pub type Spotter {
  nodes: List<Node>,
  pub readonly reading: Reading,  // How the text that it reads has to be simplified.
  pub readonly wordings: ProofOnly<List<Text>>,
  prefixes: ProofOnly<List<Prefix>>,
}
  claim @nodes.size == @prefixes.size
    and are_nodes(patterns_of(@wordings, @reading), @prefixes, @nodes)
  claim @prefixes.size >= 2 and @nodes[0].next[gap] == 1 and @prefixes[1].text == [gap]

type Node {
  next: [State; 256] = [0; 256],
  ended: List<Size> = [],  // The positions of the wordings that the text so far ends with.
}

// What a state has matched.
type Prefix {
  text: ProofOnly<List<u8>>,
  size: Size,
  last: u8,
  begun: List<Size>,   // The positions of the wordings that begin with it.
  suffix_link: State,  // The state for the longest of its endings that has one.
}

pub fn Spotter.new(wordings: [Text], reading: Reading) -> Spotter {
  claim result.wordings == wordings and result.reading == reading

  patterns = wordings.map(wording => words.spaced(wording, reading))
  var nodes: List<Node> = [Node {}]
  nodes[0].next[gap] = 1

  var prefixes: List<Prefix> = [
    Prefix { text: proof_only([]), size: 0, last: 0, begun: [], suffix_link: 0 },
    Prefix {
      text: proof_only([gap]),
      size: 1,
      last: gap,
      begun: List.filled_by(patterns.size, i => i),
      suffix_link: 0,
    },
  ]

  // A state's suffix link always comes before it, and so has its node already.
  while nodes.size < prefixes.size {
    // Each node that's been added is finished.
    invariant are_prefixes(patterns, prefixes) and are_nodes(patterns, prefixes, nodes)

    nodes.push(next_node(patterns, nodes, edit prefixes))
  }

  prove patterns == patterns_of(wordings, reading)
  Spotter { nodes, reading, wordings: proof_only(wordings), prefixes: proof_only(prefixes) }
}

// Builds the node of the first state that has none, and adds the states that are one byte longer.
fn next_node(patterns: [List<u8>], nodes: [Node], edit prefixes: List<Prefix>) -> Node {
  proved require 1 <= nodes.size < prefixes.size
  proved require are_prefixes(patterns, prefixes) and are_nodes(patterns, prefixes, nodes)
  claim (old prefixes).is_prefix_of(prefixes) and are_prefixes(patterns, prefixes)
  claim is_node(patterns, prefixes, prefixes[nodes.size].text, result)

  prefix = copy prefixes[nodes.size]

  // Where no wording goes on, a state does as its suffix link does.
  var node = copy nodes[prefix.suffix_link]
  node.ended.extend(prefix.begun.filter(i => patterns[i].size == prefix.size))
  for code in 0..256 {
    invariant (old prefixes).is_prefix_of(prefixes) and are_prefixes(patterns, prefixes)
    invariant every b in 0..code {
      stands_for(patterns, prefixes, node.next[b], with_byte(prefix.text, u8(b)))
    }

    byte = u8(code)
    going_on = prefix.begun.filter(i => patterns[i].get(prefix.size) == byte)
    proof reads_a_byte(
      patterns,
      prefix.text[1..],
      prefixes[prefix.suffix_link].text,
      prefixes[node.next[byte]].text,
      byte,
    )
    if byte == gap and prefix.last == gap {
      node.next[byte] = State(nodes.size)
    } else if not going_on.is_empty() {
      prefixes.push(Prefix {
        text: proof_only(prefix.text + [byte]),
        size: prefix.size + 1,
        last: byte,
        begun: going_on,
        suffix_link: node.next[byte],
      })

      node.next[byte] = State(prefixes.size - 1)
    }
  }

  node
}

pub fn Spotter.start(self) -> Progress {
  Progress { state: @nodes[0].next[gap], has_mention: false }
}

// Reads more simplified text. Returns none if that breaks the restriction.
pub fn Spotter.advance(self, from: Progress, text: [u8], restriction: Restriction) -> Progress? {
  claim result == @after(from, text, restriction)

  var progress = from
  for done, byte in text {
    invariant @after(from, text[..done], restriction) == progress

    progress.state = @nodes[progress.state].next[byte]
    if byte == gap
        and @nodes[progress.state].ended.any(wording => restriction.applies_to(wording)) {
      if restriction is not :once or progress.has_mention { return none }

      // The mention that ends first leaves the most room for another. Starting again from this gap
      // passes over those that share a word with it.
      progress = Progress { ..@start(), has_mention: true }
    }
  }

  progress
}

fn Restriction.applies_to(self, wording: Size) -> Bool {
  match self {
    :if_supported(is_supported) => not is_supported[wording]
    :once => true
  }
}

// Whether the restriction says something about each of these wordings, and they can all be counted.
pub spec fn Spotter.can_check(self, restriction: Restriction) -> Bool {
  match restriction {
    :if_supported(is_supported) => is_supported.size == @wordings.size
    :once => every wording in @wordings { words_in(wording, @reading).size > 1 }
  }
}

// Whether a headline keeps the restriction, by a plain search.
pub spec fn Spotter.accepts(self, headline: [u8], restriction: Restriction) -> Bool {
  said = words_in(headline, @reading)
  match restriction {
    :if_supported(is_supported) => every i, wording in @wordings {
      is_supported.get(i) == true or not said.contains(words_in(wording, @reading))
    }
    :once => not has_two(said, patterns_of(@wordings, @reading))
  }
}

// What `advance` returns, for the unbounded texts of a proof.
pub spec fn Spotter.after(self, from: Progress, text: [u8], restriction: Restriction) -> Progress? {
  byte = text.last() else return from
  before = try @after(from, text[..text.size - 1], restriction)
  state = (try @nodes.get(before.state)).next[byte]
  is_restricted = any wording in (try @nodes.get(state)).ended {
    not (restriction is :if_supported(is_supported) and is_supported.get(wording) == true)
  }

  if byte != gap or not is_restricted { return Progress { ..before, state } }
  if restriction is :once and not before.has_mention {
    Progress { state: 1, has_mention: true }
  } else {
    none
  }
}
