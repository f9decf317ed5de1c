// Joins the steps from the dumps and the catalog to the inventory.
import ./chain { Chain }
import ./dump { Tape }
import ./inventory { Entry }
import ./mounting
import ./sheets { Listing }
import ./shelf { fit_together, is_dumped }

// No two entries have different chains for one version, and all their sections could be on their
// tapes at once.
pub spec fn is_consistent(entries: [Entry]) -> Bool {
  every a in entries {
    every b in entries {
      if a.chain is some(one) and b.chain is some(other) { mounting.go_together(one, other) }
    }
  }
}

pub fn inventory_of(tapes: [Tape], rows: [Listing]) -> List<Entry> {
  claim is_consistent(result)

  chains = chain.chain_sections(shelf.place_sections(tapes))
  prove every found in chains {
    every link in found.links { is_dumped(link, tapes) }
  }

  prove every one in chains {
    every other in chains { mounting.go_together(one, other) }
  } by {
    prove every a in one.links {
      every b in other.links { fit_together(a, b) }
    } by {
      shelf.dumped_sections_fit(a, b, tapes)
    }
  }

  inventory.compare(chains, rows)
}
