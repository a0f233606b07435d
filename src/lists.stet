// Applies a grammar's `once` lists. A list's wordings may have details in them, so its spotter is
// built for each product.

import ./meaning { mentionable, unless_repeated, wordings_for }
import ./merging { merge_equal_steps }
import ./paths { Combination, Paths, fill_in }
import ./product { Product }
import ./screening
import ./signs { Reading, reading_for_all }
import ./spotter { Spotter }
import ./syntax { OnceList }
import ./words { spaced, words_in }

// Removes the paths that have two separate mentions from one list.
pub fn screen(take paths: Paths, lists: [OnceList], item: Product) -> Paths {
  claim every path: Combination {
    result.headline(path.choices)
      == unless_repeated((old paths).headline(path.choices), lists, item)
  }

  var remaining = paths
  for done, list in lists {
    // What remains is just the headlines that repeat nothing from the lists so far.
    invariant every path: Combination {
      remaining.headline(path.choices)
        == unless_repeated((old paths).headline(path.choices), lists[..done], item)
    }

    remaining = merge_equal_steps(screening.screen(remaining, spotter_for(list, item), :once))
  }

  remaining
}

fn spotter_for(list: OnceList, item: Product) -> Spotter {
  spec said = wordings_for(list, item)
  claim result.reading == reading_for_all(said) and result.can_check(:once)
  claim result.wordings.map(text => words_in(text, result.reading))
    == mentionable(said, result.reading)

  wordings = list.wordings.filter_map(parts => fill_in(parts, item))
  prove wordings.map(text => text.bytes) == said

  // A sign is itself a word, so a wording that's left out for having no word can't affect this.
  reading = Reading.of_all(wordings)
  Spotter.new(those_with_a_word(wordings, reading), reading)
}

fn those_with_a_word(wordings: [Text], reading: Reading) -> List<Text> {
  claim result.map(text => words_in(text, reading))
    == mentionable(wordings.map(text => text.bytes), reading)
  claim every text in result { words_in(text, reading).size > 1 }

  wordings.filter(text => spaced(text, reading).size > 1)
}
