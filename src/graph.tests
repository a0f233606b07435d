fn graph_of(source: Str) -> Graph { Graph.of(syntax.parse(source), 10_000) }

// Returns a grammar in which each rule uses the one before it so many times.
fn tower(height: Size, uses: Size) -> Text {
  var source = `r0 = ""`
  for level in 0..height { source.add(" r{level + 1} =" + " r{level}".repeat(uses)) }
  source + " headline = r{height}"
}

test "the options of a choice meet again after it" {
  graph = graph_of(`headline = ["a"] "b"`)
  expect graph.start == 3
  expect graph.steps == [:end, :say(1, 0), :say(0, 1), :choose([2, 1])]
}

test "a rule is written out wherever it's used" {
  graph = graph_of(`a = "a" headline = a a`)
  expect graph.steps == [:end, :say(0, 0), :say(0, 1)]
}

test "rules that double at each level are refused, even if they say nothing" {
  expect graph_of(tower(80, 2)) fails TooLarge {}
}

test "a long chain of rules is refused before it fills the stack" {
  expect graph_of(tower(250, 1)).steps == [:end]
  expect graph_of(tower(600, 1)) fails TooDeep {}
}
