// Separates the sections into versions, and chains each version's sections together.
import ./dump { End }
import ./label { SectionNumber, Version }
import ./shelf { Placed }

// All that was found of one version of a file.
pub type Chain {
  pub readonly version: Version,
  pub readonly links: List<Placed>,  // In order of their section numbers.
  pub readonly spares: List<Text>,   // Other tapes that hold the whole file.
  pub readonly problems: List<Problem>,
}
  // Sections of different versions are never mixed.
  claim every link in @links { link.section.version == @version }
  claim @problems.is_empty() == is_whole(@links)

pub type Problem =
  | gap(first: Int, last: Int)
  | repeated(SectionNumber)
  | faulty(SectionNumber, Fault)
  | ends_early(SectionNumber)  // It ends the file, but later sections were found.
  | unfinished(SectionNumber)  // It continues on another tape, but nothing later was found.

pub table Fault | message: Str {
  no_header     | "has no header"
  no_trailer    | "has no trailer"
  counts_differ | "has different block counts in its header and trailer"
  disputed_tape | "isn't in every dump of its tape"
  unknown_tape  | "is on a tape whose volume label is lost"
}

// The sections are numbered from 1 without a gap, and each is on a known tape with a header and a
// trailer whose counts agree. The last one ends the file, and the others are continued.
pub spec fn is_whole(links: [Placed]) -> Bool {
  links.size > 0 and every i in 0..links.size {
    links[i].section.number == i + 1
      and is_sound(links[i])
      and ends_file(links[i]) == (i == links.size - 1)
  }
}

pub spec fn is_sound(link: Placed) -> Bool {
  link.place is :on(_)
    and link.section.header_blocks is some(in_header)
    and link.section.end is some(end)
    and (in_header == 0 or in_header == end.blocks)
}

spec fn ends_file(link: Placed) -> Bool {
  link.section.end is some(end) and end.ending == :end_of_file
}

// Whatever is left of this section's labels is what the labels of that whole file would say.
pub spec fn is_copy_of(placed: Placed, original: Placed) -> Bool {
  is_whole([original])
    and original.section.end is some(end)
    and placed.section.number == 1
    and (placed.section.end is none or placed.section.end == end)
    and if placed.section.header_blocks is some(blocks) { blocks == 0 or blocks == end.blocks }
}

// The sections are copies of a file that fits on one tape, and at least one of them is sound.
pub spec fn are_copies(found: [Placed]) -> Bool {
  any original in found {
    every placed in found { is_copy_of(placed, original) }
  }
}

// The chain is one sound copy, and its spares are the tapes of the other sound ones.
pub spec fn is_one_copy(chain: Chain, found: [Placed]) -> Bool {
  chain.links is [chosen]
    and found.has(chosen)
    and (every placed in found { is_copy_of(placed, chosen) })
    and every serial: Text { chain.spares.has(serial) == is_spare(serial, chosen, found) }
}

spec fn is_spare(serial: Text, chosen: Placed, copies: [Placed]) -> Bool {
  chosen.place != :on(serial)
    and any placed in copies { is_sound(placed) and placed.place == :on(serial) }
}

// The chain has each of the sections, as often as it was found, in order of their numbers.
pub spec fn is_all_in_order(chain: Chain, found: [Placed]) -> Bool {
  is_permutation(chain.links, found)
    and chain.spares.is_empty()
    and every i in 1..chain.links.size {
      chain.links[i - 1].section.number <= chain.links[i].section.number
    }
}

pub spec fn is_made_from(chain: Chain, found: [Placed]) -> Bool {
  if are_copies(found) { is_one_copy(chain, found) } else { is_all_in_order(chain, found) }
}

// Each section of the chain's version is in it, or is a copy with the same count.
pub spec fn leaves_none_out(chain: Chain, sections: [Placed]) -> Bool {
  every placed in sections {
    if placed.section.version == chain.version {
      chain.links.has(placed) or (chain.links is [chosen] and is_copy_of(placed, chosen))
    }
  }
}

// Returns one chain for each version.
pub fn chain_sections(sections: [Placed]) -> List<Chain> {
  claim result.all_distinct(chain => chain.version)
  claim every placed in sections {
    any chain in result { chain.version == placed.section.version }
  }

  claim every chain in result {
    is_made_from(chain, sections.filter(placed => placed.section.version == chain.version))
  }

  // No section is made up, and no rival is lost.
  claim every chain in result {
    every link in chain.links { sections.has(link) }
  }

  claim every chain in result { leaves_none_out(chain, sections) }

  by_version = sections.group_by(placed => placed.section.version)
  by_version.map((version, found) => chain_version(version, found))
}

fn chain_version(version: Version, found: [Placed]) -> Chain {
  proved require every placed in found { placed.section.version == version }
  claim result.version == version
  claim is_made_from(result, found)
  claim every link in result.links { found.has(link) }
  claim leaves_none_out(result, found)

  sorted = found.sorted_by(placed => (placed.section.number, placed.place.serial() else ""))
  if sorted.first_where(is_usable) is some(chosen) and are_copies_of(chosen, sorted) {
    links: List<Placed> = [chosen]
    spares = spare_tapes(chosen, sorted)
    return Chain { version, problems: find_problems(links), links, spares }
  }

  Chain { version, problems: find_problems(sorted), links: sorted, spares: [] }
}

// A file that fits on one tape can be read from any copy. With several sections, a second copy of
// one may be left over from a rewrite on the same day, and choosing could mix the two writings.
fn are_copies_of(chosen: Placed, found: [Placed]) -> Bool {
  proved require is_sound(chosen) and found.has(chosen)
  claim result == every placed in found { is_copy_of(placed, chosen) }
  claim result == are_copies(found)

  chosen_end = chosen.section.end else return false
  whole_file = End { ending: :end_of_file, blocks: chosen_end.blocks }
  found.all(placed => {
    in_header = placed.section.header_blocks else 0
    placed.section.number == 1
      and (in_header == 0 or in_header == whole_file.blocks)
      and (placed.section.end is none or placed.section.end == whole_file)
  })
}

fn spare_tapes(chosen: Placed, copies: [Placed]) -> List<Text> {
  claim every serial: Text { result.has(serial) == is_spare(serial, chosen, copies) }

  var spares = List<Text>()
  for placed in copies {
    if is_usable(placed) and placed.place != chosen.place and placed.place is :on(serial) {
      spares.push(serial)
    }
  }

  spares
}

fn is_usable(placed: Placed) -> Bool { fault_of(placed) is none }

fn fault_of(placed: Placed) -> Fault? {
  in_header = placed.section.header_blocks else return :no_header
  end = placed.section.end else return :no_trailer

  // A header is written before the blocks are counted, so it normally says 0.
  if in_header != 0 and in_header != end.blocks { return :counts_differ }
  match placed.place {
    :on(_) => none
    :disputed(_) => :disputed_tape
    :unknown => :unknown_tape
  }
}

fn find_problems(links: [Placed]) -> List<Problem> {
  require links.size > 0
  claim result.is_empty() == is_whole(links)

  var problems = List<Problem>(), expected = 1
  highest = links[links.size - 1].section.number
  for at, link in links {
    invariant expected == if at == 0 { 1 } else { links[at - 1].section.number + 1 }
    invariant problems.is_empty() == every i in 0..at {
      links[i].section.number == i + 1
        and is_sound(links[i])
        and ends_file(links[i]) == (i + 1 >= highest)
    }

    number = link.section.number
    if number > expected { problems.push(:gap(expected, number - 1)) }
    if number < expected { problems.push(:repeated(number)) }
    if fault_of(link) is some(fault) { problems.push(:faulty(number, fault)) }
    ending = link.section.end?.ending
    if ending == :end_of_file and number < highest { problems.push(:ends_early(number)) }
    if ending == :end_of_volume and number >= highest { problems.push(:unfinished(number)) }
    expected = number + 1
  }

  problems
}

// Returns the blocks in the whole file, or none if the chain is broken.
pub fn Chain.blocks(self) -> Int? {
  if not @problems.is_empty() { return none }
  @links.sum(link => link.section.end?.blocks else panic("a whole chain has every trailer"))
}
