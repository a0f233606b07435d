// Applies a grammar's `once` lists. A list's wordings may have details in them, so its spotter is
// built for each product.

import ./meaning { filled_in, unless_repeated }
import ./merging { merge_equal_steps }
import ./paths { Combination, Paths, wording_of }
import ./product { Product }
import ./screening
import ./spotter { Spotter }
import ./syntax { OnceList, Part }
import ./words { Signs, has_a_word, signs_for }

// Removes the paths that have two separate mentions from one list.
pub fn screen(take paths: Paths, lists: [OnceList], item: Product) -> Paths {
  claim every path: Combination {
    result.headline(path.choices)
      == unless_repeated((old paths).headline(path.choices), lists, item)
  }

  var remaining = paths
  for list in lists {
    remaining = merge_equal_steps(screening.screen(remaining, spotter_for(list, item), :once))
  }

  remaining
}

fn spotter_for(list: OnceList, item: Product) -> Spotter {
  wordings =
    list.wordings.filter_map(parts => fill_in(parts, item)).filter(text => has_a_word(text))
  signs: Signs = if wordings.any(text => signs_for(text) == :words) { :words } else { :gaps }
  Spotter.new(wordings, signs)
}

// Returns none if a detail is missing or blank.
fn fill_in(parts: [Part], item: Product) -> Text? {
  var text = ""
  for part in parts { text.add(try wording_of(part, item)) }
  text
}
