// A grammar's claims, grouped by how they read a headline's signs. A spotter only follows one
// reading, so each group has its own.

import ./meaning { if_supported }
import ./paths { Combination, Paths }
import ./product { Product }
import ./screening
import ./signs { Reading, reading_for }
import ./spotter { Spotter }
import ./syntax { Claim }

pub type ClaimGroup { pub readonly claims: List<Claim>, spotter: Spotter }
  claim @spotter.wordings == @claims.map(declared => declared.words)
  claim every declared in @claims { reading_for(declared.words) == @spotter.reading }

// Picks out the claims that read signs in this way.
pub fn ClaimGroup.new(all: [Claim], reading: Reading) -> ClaimGroup {
  claim result.claims == all.filter(declared => reading_for(declared.words) == reading)

  claims = all.filter(declared => Reading.of(declared.words) == reading)
  ClaimGroup { spotter: Spotter.new(claims.map(declared => declared.words), reading), claims }
}

// Removes the paths that make one of these claims without the product's support.
pub fn ClaimGroup.screen(self, take paths: Paths, item: Product) -> Paths {
  claim every path: Combination {
    result.headline(path.choices) == if_supported((old paths).headline(path.choices), @claims, item)
  }

  is_supported = @claims.map(declared => item.supports(declared.condition))
  screening.screen(paths, @spotter, :if_supported(is_supported))
}
