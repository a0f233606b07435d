// Reads a grammar's text, and resolves its names. README.md describes the language.

import scan
import ./blank_text { can_be_seen }
import ./product { Comparison, Condition, Kind }
import ./words { has_a_word }

// The smallest piece of a headline. Each product fills it in with some text, or rules it out.
pub type Part = words(Text) | detail(Text) | only_if(Condition)

// A part or a rule is named by its position in the Syntax.
pub type Pattern = part(Size) | rule(Size) | sequence(List<Pattern>) | choice(List<Pattern>)

// Words that a headline may only contain if the product's data supports the condition.
pub data Claim { words: Text, condition: Condition }

// Wordings that a headline may mention at most once between them. Each is made of words and
// details.
pub data OnceList { wordings: List<List<Part>> }

pub data Syntax {
  kinds: Map<Text, Kind>,
  claims: List<Claim>,
  lists: List<OnceList>,
  fallback: List<Part>?,  // The words and details for a product that would have no headline.
  parts: List<Part>,
  rules: List<Pattern>,  // A rule only uses those before it, so there are no cycles.
  headline: Size,
}

// How deep brackets and `not` may nest. We recurse on the caller's stack, which may be small.
const max_nesting = 100

const name_bytes = ascii_set_where(c => c is 'a'..='z' | 'A'..='Z' | '0'..='9' | '_')
const digits = ascii_set("0123456789")
const special_in_phrase = ascii_set("\"\\\{}\r\n")

const keywords: List<Text> = [
  "text", "number", "flag", "claim", "once", "fallback", "if", "not", "and", "or",
]

type Parser {
  input: scan.Scanner,
  kinds: Map<Text, Kind> = Map(),
  claims: List<Claim> = [],
  lists: List<OnceList> = [],
  fallback: List<Part>? = none,
  parts: List<Part> = [],
  rules: List<Pattern> = [],
  rule_positions: Map<Text, Size> = Map(),
}

pub fn parse(source: Str) -> Syntax {
  // Some editors begin a file with a byte order mark.
  text = with_plain_line_breaks(source.trim_prefix("\u{feff}"))
  var parser = Parser { input: scan.new(text, scan.Comments { line: "#" }) }
  while parser.input.skip_to_token() is not none {
    parser.statement() catch TooDeep(_) {
      fail parser.input.error("this is nested {max_nesting} or more deep")
    }
  }

  headline = parser.rule_positions.get("headline")
    else fail parser.input.error("there's no rule named `headline`")

  Syntax {
    kinds: parser.kinds,
    claims: parser.claims,
    lists: parser.lists,
    fallback: parser.fallback,
    parts: parser.parts,
    rules: parser.rules,
    headline,
  }
}

// The scanner only ends a line, and so a comment, at LF or CR LF. Padding keeps an error's offset.
fn with_plain_line_breaks(source: Str) -> Text {
  var lines = source.split_text("\r\n").map(line => "{line}")
  for edit line in lines {
    for other in ["\r", "\u{b}", "\u{c}", "\u{85}", "\u{2028}", "\u{2029}"] {
      line = line.replace(other, "\n".pad_start(other.size))
    }
  }

  lines.join("\r\n")
}

// Statements

// Each kind of statement reads its own first word.
fn Parser.statement(edit self) {
  first_word = @peek_name()
  match first_word {
    "claim" => @claim_statement()
    "once" => @once_statement()
    "fallback" => @fallback_statement()
    _ if Kind.from_name(first_word) is some(kind) => @details_statement(kind)
    else => @rule_statement()
  }
}

fn Parser.details_statement(edit self, kind: Kind) {
  @skip_keyword()
  loop {
    name = @new_name()
    @kinds[name] = kind
    if not @input.eat_token(",") { return }
  }
}

fn Parser.rule_statement(edit self) {
  name = @new_name()
  @input.expect_token("=")
  pattern = choice_of(@options())
  @rule_positions[name] = @rules.size
  @rules.push(pattern)
}

fn Parser.claim_statement(edit self) {
  @skip_keyword()
  var wordings: List<Text> = [@claimed_words()]
  while @input.eat_token(",") { wordings.push(@claimed_words()) }
  if not @input.eat_keyword("if", name_bytes) { fail @input.error("a claim needs an `if`") }

  condition = @condition()
  for words in wordings { @claims.push(Claim { words, condition }) }
}

fn Parser.claimed_words(edit self) -> Text {
  start = @token_start()
  words = @quoted_text()
  if not has_a_word(words) { fail @input.error_at(start, "a claim needs a word") }
  words
}

fn Parser.once_statement(edit self) {
  @skip_keyword()
  var wordings: List<List<Part>> = [@listed_wording()]
  while @input.eat_token(",") { wordings.push(@listed_wording()) }
  @refuse_an_if("a list")
  @lists.push(OnceList { wordings })
}

fn Parser.listed_wording(edit self) -> List<Part> {
  start = @token_start()
  parts = @phrase_without_rules("a list", "a wording")
  if parts.all(part => part is :words(words) and not has_a_word(words)) {
    fail @input.error_at(start, "a wording needs a word or a detail")
  }

  parts
}

fn Parser.fallback_statement(edit self) {
  if @fallback is not none { fail @input.error("a grammar can only have one fallback") }
  @skip_keyword()

  start = @token_start()
  parts = @phrase_without_rules("a fallback", "a phrase")
  if parts.is_empty() { fail @input.error_at(start, "a fallback can't be empty") }
  @refuse_an_if("a fallback")
  @fallback = parts
}

// Reads a phrase of words and details, with its quotes. A mistake's message says that it belongs to
// `owner`, and calls it `noun`.
fn Parser.phrase_without_rules(edit self, owner: Str, noun: Str) -> List<Part> {
  if not @input.eat_token("\"") { fail @input.error("{owner} needs {noun} in straight quotes") }
  @phrase((_, words) => Part.words(words), parser => parser.detail_in(owner))
}

fn Parser.detail_in(edit self, owner: Str) -> Part {
  start = @token_start()
  if @rule_positions.has(@peek_name()) {
    fail @input.error_at(start, "`{@peek_name()}` is a rule, which {owner} can't use")
  }

  @detail()
}

fn Parser.refuse_an_if(edit self, owner: Str) {
  start = @token_start()
  if @peek_name() == "if" { fail @input.error_at(start, "{owner} can't have an `if`") }
}

// Names

fn Parser.peek_name(self) -> Text {
  var ahead = copy @input
  ahead.eat_word(name_bytes)
}

fn Parser.skip_keyword(edit self) { _ = @input.eat_word(name_bytes) }

// Returns where the next token begins, for an error that's only found after reading it.
fn Parser.token_start(edit self) -> Size {
  _ = @input.skip_to_token()
  @input.offset()
}

fn Parser.name(edit self) -> Text {
  start = @token_start()
  name: Text = @input.eat_word(name_bytes)
  if name.is_empty() or name[0].is_digit() { fail @input.error_at(start, "expected a name") }
  if keywords.has(name) {
    fail @input.error_at(start, "`{name}` can't be used as a name")
  }

  name
}

fn Parser.new_name(edit self) -> Text {
  start = @token_start()
  name = @name()
  if @kinds.has(name) or @rule_positions.has(name) {
    fail @input.error_at(start, "`{name}` is already defined")
  }

  name
}

// Patterns

// A lone option offers no choice, so it doesn't show up in a headline's choices.
fn choice_of(take options: List<Pattern>) -> Pattern {
  if options.size == 1 { options.remove(0) } else { :choice(options) }
}

fn Parser.add_part(edit self, take part: Part) -> Pattern {
  @parts.push(part)
  :part(@parts.size - 1)
}

fn Parser.options(edit self) -> List<Pattern> {
  max_depth max_nesting

  var options: List<Pattern> = [@option()]
  while @input.eat_token("|") { options.push(@option()) }
  options
}

fn Parser.option(edit self) -> Pattern {
  var items = List<Pattern>()
  while @item() is some(item) { items.push(item) }
  if items.is_empty() {
    fail @input.error("expected a phrase in straight quotes, a name, ( or [")
  }

  if @input.eat_keyword("if", name_bytes) {
    condition = @condition()
    items.insert(0, @add_part(:only_if(condition)))
  }

  :sequence(items)
}

// Returns none at the end of an option.
fn Parser.item(edit self) -> Pattern? {
  if @input.eat_token("\"") {
    items = @phrase((parser, words) => parser.add_part(:words(words)), parser => parser.reference())
    return :sequence(items)
  }

  if @input.eat_token("(") {
    options = @options()
    @input.expect_token(")")
    return choice_of(options)
  }

  if @input.eat_token("[") {
    var options = @options()
    @input.expect_token("]")
    options.push(:sequence([]))
    return :choice(options)
  }

  if @is_at_reference() { @reference() } else { none }
}

// Line breaks mean nothing, so a rule ends where a keyword or the next `name =` begins.
fn Parser.is_at_reference(self) -> Bool {
  var ahead = copy @input
  name = ahead.eat_word(name_bytes)
  not name.is_empty() and not keywords.has(name) and not ahead.eat_token("=")
}

fn Parser.reference(edit self) -> Pattern {
  position = @rule_positions.get(@peek_name()) else return @add_part(@detail())
  _ = @name()
  :rule(position)
}

fn Parser.detail(edit self) -> Part {
  start = @token_start()
  name = @name()
  kind = @kinds.get(name) else fail @input.error_at(start, "`{name}` isn't defined above")
  if kind is :flag {
    fail @input.error_at(start, "`{name}` is a flag, which has no wording")
  }

  :detail(name)
}

// Reads what follows an opening quote. It makes an item of each run of words that isn't empty, and
// has `read_name` read what's in each pair of braces.
fn Parser.phrase<Item: Owned>(
  edit self,
  item_of: fn(edit Parser, take Text) -> Item,
  read_name: fn(edit Parser) -> Item fails scan.ParseError,
) -> List<Item> {
  var items = List<Item>()
  loop {
    words = @words()
    if not words.is_empty() { items.push(item_of(edit self, words)) }
    if @input.eat("\"") { return items }
    if @input.peek() == '}' { fail @input.error(`write \} for a brace`) }
    if not @input.eat("\{") { fail @input.error("the phrase has no closing quote") }

    items.push(read_name(edit self))
    @input.expect_token("}")
  }
}

// Reads a phrase's own text, up to a quote, a brace or the end of the line.
fn Parser.words(edit self) -> Text {
  var words = ""
  loop {
    words.add(@input.eat_until_one_of(special_in_phrase))
    start = @input.offset()
    if not @input.eat("\\") { return words }

    match @input.next() {
      some(escaped) if escaped is '"' | '\\' | '{' | '}' => words.push_char(escaped)
      else => fail @input.error_at(start, `only " \ { or } can follow a backslash`)
    }
  }
}

// Conditions

fn Parser.condition(edit self) -> Condition {
  var terms: List<Condition> = [@conjunction()]
  while @input.eat_keyword("or", name_bytes) { terms.push(@conjunction()) }
  if terms.size == 1 { terms.remove(0) } else { :any_of(terms) }
}

fn Parser.conjunction(edit self) -> Condition {
  var terms: List<Condition> = [@term()]
  while @input.eat_keyword("and", name_bytes) { terms.push(@term()) }
  if terms.size == 1 { terms.remove(0) } else { :all_of(terms) }
}

fn Parser.term(edit self) -> Condition {
  max_depth max_nesting

  if @input.eat_keyword("not", name_bytes) { return :opposite(@term()) }

  if @input.eat_token("(") {
    condition = @condition()
    @input.expect_token(")")
    return condition
  }

  start = @token_start()
  name = @name()
  kind = @kinds.get(name)
    else fail @input.error_at(start, "`{name}` isn't a text, number or flag declared above")

  match kind {
    :flag => :is_set(name)
    :text => @text_test(name)
    :number => @number_test(name)
  }
}

fn Parser.text_test(edit self, name: Str) -> Condition {
  if @input.eat_token("!=") { return :opposite(:has_text(name, @quoted_text())) }
  if not @input.eat_token("==") {
    fail @input.error("`{name}` is a text, so it needs == or !=")
  }

  start = @token_start()
  wanted = @quoted_text()
  if not can_be_seen(wanted) {
    fail @input.error_at(start, "a blank counts as not known, so == can never match one")
  }

  :has_text(name, wanted)
}

fn Parser.quoted_text(edit self) -> Text {
  @input.expect_token("\"")
  text = @words()
  if not @input.eat("\"") { fail @input.error("expected a closing quote") }
  text
}

// An operator comes before any that it begins with.
const comparison_operators: List<(Text, Comparison)> = [
  ("<=", :at_most),
  (">=", :at_least),
  ("<", :below),
  (">", :above),
  ("==", :equal),
]

fn Parser.number_test(edit self, name: Str) -> Condition {
  if @input.eat_token("!=") { return :opposite(:compares(name, :equal, @number())) }
  for (operator, comparison) in comparison_operators {
    if @input.eat_token(operator) { return :compares(name, comparison, @number()) }
  }

  fail @input.error("`{name}` is a number, so it needs <, <=, ==, !=, >= or >")
}

fn Parser.number(edit self) -> Int {
  start = @token_start()
  _ = @input.eat("-")
  @input.skip_while(digits)
  if @input.text_since(start).to_int() is some(number) and @input.peek() != '.' { return number }
  fail @input.error_at(start, "expected a whole number that fits in 64 bits")
}
