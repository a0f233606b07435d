import /adfit { Grammar }
import ./helpers { branded, got_fallback, mug, texts }

const details = "text name, brand number stock flag a, b, c\n"

fn condition_of(source: Str) -> Condition {
  :only_if(condition) = parse(details + `headline = "" if ` + source).parts[0]
    else panic("an empty phrase has no parts")

  condition
}

// Returns what a caller is told is wrong with a grammar's second line, from the column on.
fn mistake_in(line: Str) -> Text {
  _ = Grammar.compile(details + line) catch error {
    expect error is :invalid(scan.ParseError { line: 2, .. })
    return "{error}".trim_prefix("line 2, column ")
  }

  "nothing"
}

test "a phrase is split into words and details" {
  syntax = parse(details + `headline = "#1 \"{name}\" \{é\} \\" stock  # A comment`)
  expect syntax.parts == [:words(`#1 "`), :detail("name"), :words(`" {é} \`), :detail("stock")]
}

test "a rule ends where the next begins, and square brackets add an empty option" {
  syntax = parse("\u{feff}" + `verb = "Shop" headline = verb` + "\r\n | [verb]")
  verb: Pattern = :sequence([:rule(0)])
  expect syntax.headline == 1
  expect syntax.rules[1] == :choice([verb, :sequence([:choice([verb, :sequence([])])])])
}

test "not binds tightest, then and, then or" {
  expect condition_of("a or not b and c")
    == :any_of([:is_set("a"), :all_of([:opposite(:is_set("b")), :is_set("c")])])

  expect condition_of("not (a or b)") == :opposite(:any_of([:is_set("a"), :is_set("b")]))
}

test condition_of {
  "stock < 1"    => :compares("stock", :below, 1)
  "stock<=-1"    => :compares("stock", :at_most, -1)
  "stock == 2"   => :compares("stock", :equal, 2)
  "stock != 2"   => :opposite(:compares("stock", :equal, 2))
  "stock >= 3"   => :compares("stock", :at_least, 3)
  "stock > 4"    => :compares("stock", :above, 4)
  `brand == "X"` => :has_text("brand", "X")
  `brand != "X"` => :opposite(:has_text("brand", "X"))
}

test mistake_in {
  `claim "sale"`             => "13: a claim needs an `if`"
  `claim "a", "!" if a`      => "12: a claim needs a word"
  `x = "a"`                  => "8: there's no rule named `headline`"
  `x = "a" x`                => "9: `x` isn't defined above"
  `x = "{nmae}"`             => "7: `nmae` isn't defined above"
  `x = "{a}"`                => "7: `a` is a flag, which has no wording"
  `name = "a"`               => "1: `name` is already defined"
  `x = "a" x = "b"`          => "9: `x` is already defined"
  `flag if`                  => "6: `if` can't be used as a name"
  `x = "a" |`                => "10: expected a phrase in straight quotes, a name, ( or ["
  `x = “a”`                  => "5: expected a phrase in straight quotes, a name, ( or ["
  "x = \"a\n\""              => "7: the phrase has no closing quote"
  `x = "name}"`              => `10: write \} for a brace`
  `x = "\n"`                 => `6: only " \ { or } can follow a backslash`
  `x = "a" if a "b"`         => "14: expected a name"
  `x = "a" if d`             => "12: `d` isn't a text, number or flag declared above"
  `x = "a" if name`          => "16: `name` is a text, so it needs == or !="
  `x = "a" if name == "{x}"` => "21: expected a closing quote"
  `x = "a" if stock`         => "17: `stock` is a number, so it needs <, <=, ==, !=, >= or >"
  `x = "a" if stock > 4.99`  => "20: expected a whole number that fits in 64 bits"
}

test "== with a blank text is refused wherever it is, and != isn't" {
  before = each(`headline = "a" if`, `unused = "a" if not`, `claim "a" if a or b and`)
  blank = each("", " ", "\t", "\u{a0}\u{200b}")
  expect mistake_in("{before} name == \"{blank}\"")
    == "{before.size + 10}: a blank counts as not known, so == can never match one"

  expect condition_of("name != \"{blank}\"") == :opposite(:has_text("name", blank))
}

test "deep nesting is refused" {
  depth = each(100, 5000)
  line = each("x = " + "(".repeat(depth), `x = "" if ` + "not ".repeat(depth))
  expect mistake_in(line).ends_with("this is nested 100 or more deep")
}

// Unicode's mandatory breaks. Word processors write some of them for a soft return.
fn each_line_break() -> Text {
  each("\n", "\r\n", "\r", "\u{b}", "\u{c}", "\u{85}", "\u{2028}", "\u{2029}")
}

test "a comment hides just the rest of its line, however the line ends" {
  lines = [`flag a, b`, `headline = "x"`, `if a`, `and b`, `| "y"`, `claim "y"`, `, "z" if b`]
  comment = each("", "#", ` # é "if" \`)
  expect parse(lines.join(comment + each_line_break())) == parse(lines.join(" "))
}

test "each line break counts once in a mistake's position" {
  source = ["# é", "", "headline = verb"].join(each_line_break())
  expect parse(source) fails scan.ParseError {
    message: "`verb` isn't defined above",
    offset: source.size - "verb".size,
    line: 3,
    column: 12,
  }
}

test "a claim below a comment is kept in a file whose lines end with CR" {
  source = "flag on_sale\rheadline = \"Sale\"\r# From Legal\rclaim \"sale\" if on_sale\r"
  expect texts(source, mug(), 30).is_empty()
}

test "a line break inside a phrase's braces is accepted" {
  expect texts("text name  headline = \"Shop \{\nname\n} Now\"", mug(), 30) == ["Shop Mug Now"]
}

test "a line break inside braces is accepted in a list and a fallback too" {
  source = "text name, brand  once \"\{\nbrand\n}\"  fallback \"\{\nbrand\n} Shop\""
    + `  headline = "{brand} {name}"`
  expect texts(source, branded("Fjell", "Mug"), 30) == ["Fjell Mug"]
  expect not got_fallback(source, branded("Fjell", "Mug"), 30)
  expect texts(source, branded("Fjell", "Fjell Mug"), 30) == ["Fjell Shop"]
  expect got_fallback(source, branded("Fjell", "Fjell Mug"), 30)
}

test "a list's wording is split into words and details, as a phrase is" {
  syntax = parse(details + `once "#", "\{{ brand }\"{stock}" headline = name once "{name}"`)
  expect syntax.lists.map(list => list.wordings) == [
    [[:words("#")], [:words("\{"), :detail("brand"), :words(`"`), :detail("stock")]],
    [[:detail("name")]],
  ]
}

test "a list may stand wherever a claim may" {
  before = each("", "flag d", `x = "a"`, `x = name`, `x = "a" if a`, `claim "a" if a`, `once "b"`)
  expect parse(details + before + ` once "a" headline = "b"`).lists.last()
    == OnceList { wordings: [[:words("a")]] }
}

test "a name may begin with once" {
  expect parse(`text once_more  onces = once_more  headline = onces`).lists == []
}

test "a mistake in a list is refused where it is" {
  expect mistake_in(`once headline = "a"`) == "6: a list needs a wording in straight quotes"
  expect mistake_in(`once`) == "5: a list needs a wording in straight quotes"
  expect mistake_in(`once "a", x = "a"`) == "11: a list needs a wording in straight quotes"
  expect mistake_in(`once "!"`) == "6: a wording needs a word or a detail"
  expect mistake_in(`once "a", ""`) == "11: a wording needs a word or a detail"
  expect mistake_in(`once "{a}"`) == "8: `a` is a flag, which has no wording"
  expect mistake_in(`v = "a" once "{v}"`) == "16: `v` is a rule, which a list can't use"
  expect mistake_in(`v = "a" once "{v`) == "16: `v` is a rule, which a list can't use"
  expect mistake_in(`once "{color}" text color`) == "8: `color` isn't defined above"
  expect mistake_in(`once "a" if a`) == "10: a list can't have an `if`"
  expect mistake_in(`once "a}"`) == `8: write \} for a brace`
  expect mistake_in(`once "a`) == "8: the phrase has no closing quote"
  expect mistake_in(`text once`) == "6: `once` can't be used as a name"
  expect mistake_in(`x = "{once}"`) == "7: `once` can't be used as a name"
  expect mistake_in(`claim "{name}" if a`) == "8: expected a closing quote"
}

test "a fallback is split into words and details, as a phrase is" {
  expect parse(details + `fallback "\{{ brand }\} \"#{stock}\\" headline = name`).fallback
    == some([:words("\{"), :detail("brand"), :words(`} "#`), :detail("stock"), :words(`\`)])
}

test "a fallback may stand wherever a claim may, and changes nothing else" {
  before = each("", "flag d", `x = "a"`, `x = name`, `x = "a" if a`, `claim "a" if a`, `once "b"`)
  (above, below) = each(("", `headline = "b"`), (`headline = "b" `, ""))
  without = parse("{details}{above}{before} {below}")
  expect without.fallback is none
  expect parse("{details}{above}{before} fallback \"c\" {below}")
    == Syntax { ..without, fallback: some([:words("c")]) }
}

test "a name may begin with fallback" {
  expect parse(`text fallback_name  fallbacks = fallback_name  headline = fallbacks`).fallback
    is none
}

test "a mistake in a fallback is refused where it is" {
  expect mistake_in(`fallback "a"  fallback "b"`) == "15: a grammar can only have one fallback"
  expect mistake_in(`fallback headline = "a"`) == "10: a fallback needs a phrase in straight quotes"
  expect mistake_in(`fallback brand`) == "10: a fallback needs a phrase in straight quotes"
  expect mistake_in(`fallback = "a"`) == "10: a fallback needs a phrase in straight quotes"
  expect mistake_in(`fallback`) == "9: a fallback needs a phrase in straight quotes"
  expect mistake_in(`fallback ""`) == "10: a fallback can't be empty"
  expect mistake_in(`fallback "a" if a`) == "14: a fallback can't have an `if`"
  expect mistake_in(`fallback "{a}"`) == "12: `a` is a flag, which has no wording"
  expect mistake_in(`v = "a" fallback "{v}"`) == "20: `v` is a rule, which a fallback can't use"
  expect mistake_in(`fallback "{color}" text color`) == "12: `color` isn't defined above"
  expect mistake_in(`fallback "a" ` + each(`"b"`, `| "b"`, `, "b"`)) == "14: expected a name"
  expect mistake_in(`fallback "a`) == "12: the phrase has no closing quote"
  expect mistake_in(`fallback "a"`) == "13: there's no rule named `headline`"
  expect mistake_in(`text fallback`) == "6: `fallback` can't be used as a name"
  expect mistake_in(`x = "{fallback}"`) == "7: `fallback` can't be used as a name"
}
