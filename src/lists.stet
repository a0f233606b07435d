// Applies a grammar's `once` lists. A list's wordings may have details in them, so its spotter is
// built for each product.

import ./meaning { mentionable, reading_for_all, unless_repeated, wordings_for }
import ./merging { merge_equal_steps }
import ./paths { Combination, Paths, fill_in }
import ./product { Product }
import ./screening
import ./spotter { Spotter }
import ./syntax { OnceList }
import ./words { Signs, signs_for, spaced, words_in }

// Removes the paths that have two separate mentions from one list.
pub fn screen(take paths: Paths, lists: [OnceList], item: Product) -> Paths {
  claim every path: Combination {
    result.headline(path.choices)
      == unless_repeated((old paths).headline(path.choices), lists, item)
  }

  var remaining = paths
  for done, list in lists {
    // What remains is just the headlines that repeat nothing from the lists so far.
    invariant every path: Combination {
      remaining.headline(path.choices)
        == unless_repeated((old paths).headline(path.choices), lists[..done], item)
    }

    remaining = merge_equal_steps(screening.screen(remaining, spotter_for(list, item), :once))
  }

  remaining
}

fn spotter_for(list: OnceList, item: Product) -> Spotter {
  spec said = wordings_for(list, item)
  claim result.signs == reading_for_all(said) and result.can_check(:once)
  claim result.wordings.map(text => words_in(text, result.signs)) == mentionable(said, result.signs)

  wordings = list.wordings.filter_map(parts => fill_in(parts, item))
  prove wordings.map(text => text.bytes) == said

  // A sign is itself a word, so a wording that's left out for having no word can't affect this.
  signs = signs_for_all(wordings)
  Spotter.new(those_with_a_word(wordings, signs), signs)
}

fn signs_for_all(wordings: [Text]) -> Signs {
  claim result == reading_for_all(wordings.map(text => text.bytes))

  if wordings.any(text => signs_for(text) == :all_signs) { return :all_signs }
  if wordings.any(text => signs_for(text) == :number_signs) { :number_signs } else { :gaps }
}

fn those_with_a_word(wordings: [Text], signs: Signs) -> List<Text> {
  claim result.map(text => words_in(text, signs))
    == mentionable(wordings.map(text => text.bytes), signs)
  claim every text in result { words_in(text, signs).size > 1 }

  wordings.filter(text => spaced(text, signs).size > 1)
}
