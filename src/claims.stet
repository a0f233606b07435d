// Applies a grammar's claims. A spotter only follows one reading of signs, so the claims are
// grouped by their readings, and each group has its own.

import ./meaning { if_supported }
import ./paths { Combination, Paths }
import ./product { Product }
import ./screening
import ./signs { Reading, reading_for }
import ./spotter { Spotter }
import ./syntax { Claim }

pub type Claims { pub readonly declared: ProofOnly<List<Claim>>, groups: List<Group> }
  claim @groups.size == Reading.all.size and every i, group in @groups {
    group.claims == @declared.filter(one => reading_for(one.words) == Reading.all[i])
  }

pub fn Claims.new(declared: [Claim]) -> Claims {
  claim result.declared == declared

  groups = Reading.all.map(reading => Group.new(declared, reading))
  Claims { declared: proof_only(declared), groups }
}

// Removes the paths that make a claim without the product's support.
pub fn Claims.screen(self, take paths: Paths, item: Product) -> Paths {
  claim every path: Combination {
    result.headline(path.choices)
      == if_supported((old paths).headline(path.choices), @declared, item)
  }

  var remaining = paths
  for done, group in @groups {
    // What remains is just the headlines that make no unsupported claim from the groups so far.
    invariant every path: Combination {
      remaining.headline(path.choices) == if_supported(
        (old paths).headline(path.choices),
        @declared.filter(one => Int(reading_for(one.words)) < done),
        item,
      )
    }

    if not group.claims.is_empty() { remaining = group.screen(remaining, item) }
  }

  remaining
}

type Group { claims: List<Claim>, spotter: Spotter }
  claim @spotter.wordings == @claims.map(one => one.words)
  claim every one in @claims { reading_for(one.words) == @spotter.reading }

// Picks out the claims that have this reading.
fn Group.new(declared: [Claim], reading: Reading) -> Group {
  claim result.claims == declared.filter(one => reading_for(one.words) == reading)

  claims = declared.filter(one => Reading.of(one.words) == reading)
  Group { spotter: Spotter.new(claims.map(one => one.words), reading), claims }
}

fn Group.screen(self, take paths: Paths, item: Product) -> Paths {
  claim every path: Combination {
    result.headline(path.choices) == if_supported((old paths).headline(path.choices), @claims, item)
  }

  is_supported = @claims.map(one => item.supports(one.condition))
  screening.screen(paths, @spotter, :if_supported(is_supported))
}
