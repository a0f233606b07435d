// Spots claims such as "free shipping" in a headline that's read a piece at a time. Claims match as
// whole words, whatever their case and whatever punctuation comes between the words.

import unicode

// All that has to be remembered about the text so far, which is how much of a claim it ends with.
pub type State = Size

// An Aho-Corasick automaton over the bytes of simplified text. State 0 has matched nothing.
pub type Spotter { nodes: List<Node> }

type Node {
  next: [State; 256] = [0; 256],
  claims: List<Size> = [],  // Those that have just been made, on reaching this node.
}

// Stands for any run of spaces and punctuation, and for both ends of the headline.
const gap: u8 = ' '

pub fn Spotter.new(claims: [Text]) -> Spotter {
  var spotter = Spotter { nodes: [Node {}] }
  for position, wording in claims {
    var state: State = 0
    for byte in simplified(" {wording} ") { state = spotter.grow(state, byte) }
    spotter.nodes[state].claims.push(position)
  }

  spotter.add_fallbacks()
  spotter
}

// Returns the state that follows this one in the trie, adding it if it's new.
fn Spotter.grow(edit self, state: State, byte: u8) -> State {
  if @nodes[state].next[byte] == 0 {
    added = @nodes.size
    @nodes.push(Node {})
    @nodes[state].next[byte] = added
    if byte == gap { @nodes[added].next[gap] = added }
  }

  @nodes[state].next[byte]
}

// Where the trie has no way on, a state does as its longest suffix in the trie does.
fn Spotter.add_fallbacks(edit self) {
  var waiting = Deque<(State, State)>()
  waiting.push_back((@start(), 0))
  while waiting.pop_front() is some((state, suffix)) {
    fallback = copy @nodes[suffix]
    edit node = @nodes[state]
    node.claims.extend(fallback.claims)
    for byte in 0..256 {
      if node.next[byte] == 0 {
        node.next[byte] = fallback.next[byte]
      } else if node.next[byte] != state {
        waiting.push_back((node.next[byte], fallback.next[byte]))
      }
    }
  }
}

pub fn Spotter.start(self) -> State { @nodes[0].next[gap] }

// Reads more simplified text. Returns none if that completes a claim that isn't supported.
pub fn Spotter.advance(self, from: State, text: [u8], is_supported: [Bool]) -> State? {
  var state = from
  for byte in text {
    state = @nodes[state].next[byte]
    if byte == gap and @nodes[state].claims.any(made => not is_supported[made]) { return none }
  }

  state
}

pub fn Spotter.may_end(self, state: State, is_supported: [Bool]) -> Bool {
  @advance(state, [gap], is_supported) is not none
}

// Returns whether a whole headline makes only claims that are supported.
pub fn Spotter.allows(self, headline: Str, is_supported: [Bool]) -> Bool {
  @advance(@start(), simplified(headline), is_supported) is some(state)
    and @may_end(state, is_supported)
}

pub fn has_a_word(text: Str) -> Bool { simplified(text).any(byte => byte != gap) }

// Removes the differences that don't change what a text claims. It looks at one character at a
// time, so simplifying a headline's pieces gives the same bytes as simplifying all of it.
pub fn simplified(text: Str) -> List<u8> {
  var simple = ""
  for char in text.chars {
    if may_have_plainer_form(char) {
      folded = unicode.fold_full(unicode.nfkd("{char}"))
      for plain in folded.chars { add_char(edit simple, plain) }
    } else {
      add_char(edit simple, char.lower_ascii())
    }
  }

  simple.into_bytes()
}

// Other symbols aren't decomposed, or "shipping™" would become "shippingtm".
fn may_have_plainer_form(char: Char) -> Bool {
  if Int(char) < 128 { return false }
  unicode.is_letter(char)
    or unicode.is_digit(char)
    or char is '％' | '﹪' | '＄' | '﹩' | '￠' | '￡' | '￥' | '￦'
    or char is '\u{345}'  // Greek's subscript iota is the one mark that has a case.
}

fn add_char(edit text: Text, char: Char) {
  match role_of(char) {
    :invisible => {}
    :between_words => text.push(gap)
    :in_word => text.push_char(char)
    :whole_word => text.add(" {char} ")
  }
}

type Role = in_word | whole_word | between_words | invisible

fn role_of(char: Char) -> Role {
  if char is 'a'..='z' | 'A'..='Z' | '0'..='9' { return :in_word }
  if char is '%' | '$' { return :whole_word }
  if Int(char) < 128 { return :between_words }
  if unicode.is_default_ignorable(char) { return :invisible }

  category = unicode.category(char)
  if category is :currency_symbol { return :whole_word }
  if category is :decimal_number { return :in_word }

  is_mark = category is :nonspacing_mark | :spacing_mark
  if not (is_mark or unicode.is_letter(char)) { return :between_words }
  if runs_words_together(char) { :whole_word } else { :in_word }
}

// In these scripts a word needn't end at a space, so a claim may begin or end anywhere.
fn runs_words_together(char: Char) -> Bool {
  // Unicode gives no script to the signs that several of them share, such as the ー in スーパー.
  if char is '\u{3000}'..='\u{30ff}' { return true }

  script = unicode.script(char)
  script is :han | :hiragana | :katakana | :hangul | :thai | :lao | :khmer | :myanmar
}
