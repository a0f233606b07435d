test "equal steps become one, and so do those that then lead to the same places" {
  steps: List<Step> = [:end, :end, :say(0, 0), :say(0, 1), :say(1, 1), :choose([2, 3, 4])]
  merged = merge_equal_steps(Paths { graph: Graph { steps, start: 5 }, texts: ["a", "b"] })
  expect merged.graph.steps == [:end, :say(0, 0), :say(1, 0), :choose([1, 1, 2])]
  expect merged.graph.start == 3
}
