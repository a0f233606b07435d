// Why the graph says what the grammar does. Each pattern's steps say what the pattern says and then
// go on to the next step, and that stays true however many steps are added later.

part of graph

// A graph that may have grown, and a way to walk it.
spec data Walk {
  steps: List<Step>,
  parts: List<Part>,
  product: Product,
  texts: List<Text?>,
  choices: List<Size>,
}

spec fn Walk.may_use(self, steps: [Step]) -> Bool {
  steps.is_prefix_of(@steps) and are_texts_for(@texts, @parts, @product)
}

// Whether walking from `first` says what a pattern did, and then carries on from `next`.
spec fn Walk.says(self, first: Size, followed: Followed?, next: Size) -> Bool {
  text_from(@steps, @texts, first, @choices) == @finished(followed, next)
}

spec fn Walk.finished(self, followed: Followed?, next: Size) -> [u8]? {
  said = try followed
  rest = try text_from(@steps, @texts, next, said.unused)
  said.text + rest
}

spec fn goes_through(
  steps: [Step],
  first: Size,
  pattern: Pattern,
  rules: [Pattern],
  next: Size,
) -> Bool {
  every walk: Walk {
    if walk.may_use(steps) {
      walk.says(first, follow(pattern, rules, walk.parts, walk.product, walk.choices), next)
    }
  }
}

spec fn goes_through_each(
  steps: [Step],
  first: Size,
  items: [Pattern],
  rules: [Pattern],
  next: Size,
) -> Bool {
  every walk: Walk {
    if walk.may_use(steps) {
      walk.says(first, follow_each(items, rules, walk.parts, walk.product, walk.choices), next)
    }
  }
}

proof fn goes_through_one_more(
  steps: [Step],
  first: Size,
  second: Size,
  items: [Pattern],
  rules: [Pattern],
  next: Size,
) {
  require items.size > 0, goes_through(steps, first, items[0], rules, second)
  require goes_through_each(steps, second, items[1..], rules, next)
  claim goes_through_each(steps, first, items, rules, next)

  prove every walk: Walk {
    if walk.may_use(steps) {
      walk.says(first, follow_each(items, rules, walk.parts, walk.product, walk.choices), next)
    }
  } by {
    if follow(items[0], rules, walk.parts, walk.product, walk.choices) is some(followed) {
      rest = Walk { ..walk, choices: followed.unused }
      prove rest.may_use(steps)
      prove rest.says(
        second,
        follow_each(items[1..], rules, rest.parts, rest.product, rest.choices),
        next,
      )
    }
  }
}

proof fn goes_through_choice(
  steps: [Step],
  at: Size,
  pattern: Pattern,
  rules: [Pattern],
  next: Size,
) {
  require pattern is :choice(options)
    and steps.get(at) is some(:choose(firsts))
    and firsts.size == options.size
    and every i, first in firsts {
      first < at and goes_through(steps, first, options[i], rules, next)
    }

  claim goes_through(steps, at, pattern, rules, next)

  prove every walk: Walk {
    if walk.may_use(steps) {
      walk.says(at, follow(pattern, rules, walk.parts, walk.product, walk.choices), next)
    }
  } by {
    if pattern is :choice(options)
        and steps[at] is :choose(firsts)
        and walk.choices.first() is some(i)
        and i < options.size {
      rest = Walk { ..walk, choices: walk.choices[1..] }
      prove rest.may_use(steps)
      prove rest.says(
        firsts[i],
        follow(options[i], rules, rest.parts, rest.product, rest.choices),
        next,
      )
    }
  }
}

proof fn goes_through_headline(graph: Graph, syntax: Syntax) {
  require graph.steps.get(0) is some(:end)
  require goes_through(graph.steps, graph.start, :rule(syntax.headline), syntax.rules, 0)
  claim graph.spells_out(syntax)

  prove every use: Use {
    if are_texts_for(use.texts, syntax.parts, use.product) {
      text_from(graph.steps, use.texts, graph.start, use.choices)
        == headline_of(syntax, use.product, use.choices)
    }
  } by {
    walk = Walk {
      steps: graph.steps,
      parts: syntax.parts,
      product: use.product,
      texts: use.texts,
      choices: use.choices,
    }

    prove walk.may_use(graph.steps)
    prove walk.says(
      graph.start,
      follow(:rule(syntax.headline), syntax.rules, walk.parts, walk.product, walk.choices),
      0,
    )
  }
}

pub proof fn paths_are_headlines(paths: Paths, syntax: Syntax, product: Product) {
  require paths.graph.spells_out(syntax), are_texts_for(paths.texts, syntax.parts, product)
  claim every path: Combination {
    paths.headline(path.choices) == headline_of(syntax, product, path.choices)
  } by {
    use = Use { product, texts: paths.texts, choices: path.choices }
    prove text_from(paths.graph.steps, use.texts, paths.graph.start, use.choices)
      == headline_of(syntax, use.product, use.choices)
  }
}
