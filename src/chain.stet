// Separates the sections into versions, and chains each version's sections together.
import ./dump { End }
import ./label { SectionNumber, Version }
import ./shelf { Placed }

// All that was found of one version of a file.
pub type Chain {
  pub readonly version: Version,
  pub readonly links: List<Placed>,  // In order of their section numbers.
  pub readonly spares: List<Text>,   // Other tapes that hold the whole file.
  pub readonly problems: List<Problem>,
}
  // Sections of different versions are never mixed.
  claim every link in @links { link.section.version == @version }
  claim @problems.is_empty() == is_whole(@links)

pub type Problem =
  | gap(first: Int, last: Int)
  | repeated(SectionNumber)
  | faulty(SectionNumber, Fault)
  | ends_early(SectionNumber)  // It ends the file, but later sections were found.
  | unfinished(SectionNumber)  // It continues on another tape, but nothing later was found.

pub table Fault | message: Str {
  no_header     | "has no header"
  no_trailer    | "has no trailer"
  counts_differ | "has different block counts in its header and trailer"
  disputed_tape | "isn't in every dump of its tape"
  unknown_tape  | "is on a tape whose volume label is lost"
}

// The sections are numbered from 1 without a gap, and each is on a known tape with a header and a
// trailer whose counts agree. The last one ends the file, and the others are continued.
pub spec fn is_whole(links: [Placed]) -> Bool {
  links.size > 0 and every i in 0..links.size {
    links[i].section.number == i + 1
      and is_sound(links[i])
      and ends_file(links[i]) == (i == links.size - 1)
  }
}

pub spec fn is_sound(link: Placed) -> Bool {
  link.place is :on(_)
    and link.section.header_blocks is some(in_header)
    and link.section.end is some(end)
    and (in_header == 0 or in_header == end.blocks)
}

spec fn ends_file(link: Placed) -> Bool {
  link.section.end is some(end) and end.ending == :end_of_file
}

// Returns one chain for each version.
pub fn chain_sections(sections: [Placed]) -> List<Chain> {
  claim every placed in sections {
    any chain in result { chain.version == placed.section.version }
  }

  claim every chain in result {
    every link in chain.links { sections.has(link) }
  }

  var chains = List<Chain>()
  for version, found in sections.group_by(placed => placed.section.version) {
    chains.push(chain_version(version, found))
  }

  chains
}

fn chain_version(version: Version, found: [Placed]) -> Chain {
  proved require every placed in found { placed.section.version == version }
  claim result.version == version
  claim every link in result.links { found.has(link) }

  sorted = found.sorted_by(placed => (placed.section.number, placed.place.serial() else ""))
  if sorted.first_where(is_usable) is some(chosen) and are_copies_of(chosen, sorted) {
    links: List<Placed> = [chosen]
    others = sorted.filter(placed => is_usable(placed) and placed.place != chosen.place)
    spares = others.filter_map(placed => placed.place.serial().map(serial => "{serial}"))
    return Chain { version, problems: find_problems(links), links, spares }
  }

  Chain { version, problems: find_problems(sorted), links: sorted, spares: [] }
}

// A file that fits on one tape can be read from any copy. With several sections, a second copy of
// one may be left over from a rewrite on the same day, and choosing could mix the two writings.
fn are_copies_of(chosen: Placed, found: [Placed]) -> Bool {
  chosen_end = chosen.section.end else return false
  whole_file = End { ending: :end_of_file, blocks: chosen_end.blocks }
  found.all(placed => {
    in_header = placed.section.header_blocks else 0
    placed.section.number == 1
      and (in_header == 0 or in_header == whole_file.blocks)
      and (placed.section.end is none or placed.section.end == whole_file)
  })
}

fn is_usable(placed: Placed) -> Bool { fault_of(placed) is none }

fn fault_of(placed: Placed) -> Fault? {
  in_header = placed.section.header_blocks else return :no_header
  end = placed.section.end else return :no_trailer

  // A header is written before the blocks are counted, so it normally says 0.
  if in_header != 0 and in_header != end.blocks { return :counts_differ }
  match placed.place {
    :on(_) => none
    :disputed(_) => :disputed_tape
    :unknown => :unknown_tape
  }
}

fn find_problems(links: [Placed]) -> List<Problem> {
  require links.size > 0
  claim result.is_empty() == is_whole(links)

  var problems = List<Problem>(), expected = 1
  highest = links[links.size - 1].section.number
  for at, link in links {
    invariant expected == if at == 0 { 1 } else { links[at - 1].section.number + 1 }
    invariant problems.is_empty() == every i in 0..at {
      links[i].section.number == i + 1
        and is_sound(links[i])
        and ends_file(links[i]) == (i + 1 >= highest)
    }

    number = link.section.number
    if number > expected { problems.push(:gap(expected, number - 1)) }
    if number < expected { problems.push(:repeated(number)) }
    if fault_of(link) is some(fault) { problems.push(:faulty(number, fault)) }
    ending = link.section.end?.ending
    if ending == :end_of_file and number < highest { problems.push(:ends_early(number)) }
    if ending == :end_of_volume and number >= highest { problems.push(:unfinished(number)) }
    expected = number + 1
  }

  problems
}

// Returns the blocks in the whole file, or none if the chain is broken.
pub fn Chain.blocks(self) -> Int? {
  if not @problems.is_empty() { return none }
  @links.sum(link => link.section.end?.blocks else panic("a whole chain has every trailer"))
}
