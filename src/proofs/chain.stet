// Why choosing among the copies of each section in turn gives the right chain, and why marking a
// tape changes nothing but the choice.
part of chain

// These are all the copies that were found of one section.
spec fn is_section_of(copies: [Placed], found: [Placed]) -> Bool {
  copies.size > 0
    and (every placed in copies {
      found.has(placed) and placed.section.number == copies[0].section.number
    })
    and every placed in found {
      if placed.section.number == copies[0].section.number {
        copies.has(placed) and copies.count_of(placed) == found.count_of(placed)
      }
    }
}

spec fn are_sections_of(sections: [[Placed]], found: [Placed]) -> Bool {
  (every copies in sections { is_section_of(copies, found) })
    and (every j in 0..sections.size {
      every i in 0..j {
        sections[i][0].section.number < sections[j][0].section.number
      }
    })
    and every placed in found {
      any copies in sections { copies[0].section.number == placed.section.number }
    }
}

proof fn chunks_are_sections(sorted: [Placed]) {
  require every j in 0..sorted.size {
    every i in 0..j { sorted[i].section.number <= sorted[j].section.number }
  }

  decreases sorted.size
  claim are_sections_of(sorted.chunks_by(placed => placed.section.number), sorted)

  if sorted.size > 0 {
    chunks = sorted.chunks_by(placed => placed.section.number)
    size = chunks[0].size
    first = sorted[..size]
    rest = sorted[size..]
    later = rest.chunks_by(placed => placed.section.number)
    chunks_are_sections(rest)
    section_goes_in_front(first, rest, later)
  }
}

proof fn section_goes_in_front(first: [Placed], rest: [Placed], later: [[Placed]]) {
  require first.size > 0, are_sections_of(later, rest)
  require every placed in first { placed.section.number == first[0].section.number }
  require every placed in rest { placed.section.number > first[0].section.number }
  claim are_sections_of([first] + later, first + rest)
}

// The links are right for the first `count` sections, and have nothing of the others.
spec fn is_chained_up_to(
  count: Int,
  sections: [[Placed]],
  links: [Placed],
  found: [Placed],
  register: Register,
) -> Bool {
  are_chosen_in_order(links, found, register)
    and (every link in links { is_before(link, count, sections) })
    and every placed in found {
      if is_before(placed, count, sections) { is_kept(placed, links, found, register) }
    }
}

spec fn is_before(placed: Placed, count: Int, sections: [[Placed]]) -> Bool {
  next = sections.get(count)?.first() else return true
  placed.section.number < next.section.number
}

proof fn rivals_are_added(
  at: Int,
  sections: [[Placed]],
  links: [Placed],
  spares: [Text],
  found: [Placed],
  register: Register,
) {
  require 0 <= at < sections.size, are_sections_of(sections, found)
  require is_chained_up_to(at, sections, links, found, register)
  require are_spares(spares, links, found, register)
  require not counts_once(sections[at][0].section.number, found, register)
  claim is_chained_up_to(at + 1, sections, links + sections[at], found, register)
  claim are_spares(spares, links + sections[at], found, register)
  claim strands_none(links + sections[at], found, register) == strands_none(links, found, register)
}

proof fn copy_is_added(
  at: Int,
  sections: [[Placed]],
  links: [Placed],
  chosen: Placed,
  found: [Placed],
  register: Register,
) {
  require 0 <= at < sections.size, are_sections_of(sections, found)
  require is_chained_up_to(at, sections, links, found, register)
  require sections[at].has(chosen), may_be_chosen(chosen, found, register)
  claim is_chained_up_to(at + 1, sections, links + [chosen], found, register)
  claim counts_once(chosen.section.number, found, register)
}

proof fn spares_are_added(
  spares: [Text],
  others: [Text],
  links: [Placed],
  chosen: Placed,
  found: [Placed],
  register: Register,
) {
  require are_spares(spares, links, found, register)
  require counts_once(chosen.section.number, found, register)
  require every serial: Text {
    others.has(serial) == is_spare(serial, chosen, found, register)
  }

  claim are_spares(spares + others, links + [chosen], found, register)
}

proof fn every_section_is_chained(
  sections: [[Placed]],
  links: [Placed],
  found: [Placed],
  register: Register,
) {
  require is_chained_up_to(sections.size, sections, links, found, register)
  claim every placed in found { is_kept(placed, links, found, register) }
  claim if is_whole(links) {
    every link in links { counts_once(link.section.number, found, register) }
  }

  claim every placed in found {
    links.has(placed) or any chosen in links {
      is_copy_of(placed, chosen)
        and (are_related(placed, chosen, register) or is_only_section(chosen, links))
    }
  }

  prove every link in links {
    if is_whole(links) { counts_once(link.section.number, found, register) }
  } by {
    prove counts_once(link.section.number, found, register) or stands_for_all(link, found, register)
  }
}

// The chains differ at most in their tapes, as far as the catalog and the requests can tell. If the
// second is whole and can be read, so can the first.
pub spec fn is_marked(before: Chain, after: Chain) -> Bool {
  before.version == after.version
    and is_whole(before.links) == is_whole(after.links)
    and if is_whole(after.links) {
      have_same_ends(before.links, after.links)
        and (before.stranded.is_empty() or not after.stranded.is_empty())
    }
}

spec fn have_same_ends(a: [Placed], b: [Placed]) -> Bool {
  a.size == b.size and every i in 0..a.size { a[i].section.end == b[i].section.end }
}

pub spec fn are_marked(before: [Chain], after: [Chain]) -> Bool {
  before.size == after.size and every i in 0..before.size { is_marked(before[i], after[i]) }
}

pub proof fn marking_keeps_chains(sections: [Placed], before: Register, after: Register) {
  require only_marks(before, after)
  claim are_marked(chain_sections(sections, before), chain_sections(sections, after))

  a = chain_sections(sections, before)
  b = chain_sections(sections, after)
  prove every i in 0..a.size { is_marked(a[i], b[i]) } by {
    found = sections.filter(placed => placed.section.version == a[i].version)
    marking_keeps_chain(a[i], b[i], found, before, after)
  }
}

proof fn marking_keeps_chain(
  a: Chain,
  b: Chain,
  found: [Placed],
  before: Register,
  after: Register,
) {
  require only_marks(before, after), a.version == b.version
  require is_made_from(a, found, before), is_made_from(b, found, after)
  claim is_marked(a, b)

  if is_whole(a.links) { stays_whole(a, b, found, before, after) }
  if is_whole(b.links) {
    // Being whole depends only on the families, so it carries both ways.
    stays_whole(b, a, found, after, before)
    whole_counts_once(a, found, before)
    whole_counts_once(b, found, after)
    if b.stranded.is_empty() {
      prove every i in 0..a.links.size { is_readable(a.links[i], before) } by {
        prove is_readable(b.links[i], after)
      }
    }
  }
}

proof fn whole_counts_once(chain: Chain, found: [Placed], register: Register) {
  require is_made_from(chain, found, register), is_whole(chain.links)
  claim every link in chain.links { found.has(link) and may_be_chosen(link, found, register) }
  claim every link in chain.links { counts_once(link.section.number, found, register) }
  claim every placed in found { placed.section.number <= chain.links.size }
}

proof fn stays_whole(a: Chain, b: Chain, found: [Placed], one: Register, other: Register) {
  require has_same_families(one, other), is_whole(a.links)
  require is_made_from(a, found, one), is_made_from(b, found, other)
  claim is_whole(b.links) and have_same_ends(a.links, b.links)

  whole_counts_once(a, found, one)
  prove every link in a.links { counts_once(link.section.number, found, other) }
  prove every link in b.links { link.section.number <= a.links.size }

  numbers_count_up(b.links, a.links.size, a.links.size)
  prove b.links.size == a.links.size
}

spec fn has_number(links: [Placed], number: Int) -> Bool {
  any link in links { link.section.number == number }
}

// Rising numbers that include each from 1 to `size` start with those.
proof fn numbers_count_up(links: [Placed], size: Int, count: Int) {
  require 0 <= count <= size, every i in 0..size { has_number(links, i + 1) }
  require every j in 0..links.size {
    every i in 0..j { links[i].section.number < links[j].section.number }
  }

  decreases count
  claim count <= links.size and every i in 0..count { links[i].section.number == i + 1 }

  if count > 0 { numbers_count_up(links, size, count - 1) }
}
