// Separates the sections into versions, and chains each version's sections together.
import ./label { SectionNumber, Version }
import ./register { Register, State, has_same_families, only_marks }
import ./shelf { Placed }

part proofs/chain

// All that was found of one version of a file.
pub type Chain {
  pub readonly version: Version,
  pub readonly links: List<Placed>,  // In order of their section numbers.
  pub readonly spares: List<Text>,   // The tapes of the other usable copies, by section.
  pub readonly problems: List<Problem>,
  pub readonly stranded: List<Stranded>,
  pub readonly blocks: Int?,  // The total of the whole file, or none if the chain is broken.
}
  // Sections of different versions are never mixed.
  claim every link in @links { link.section.version == @version }
  claim @problems.is_empty() == is_whole(@links)
  claim (@blocks is none) == not is_whole(@links)
  claim if @blocks is some(total) { total == @links.sum(link => link.section.end?.blocks else 0) }

// A section that counts once, but whose sound copies are all on lost or unreadable tapes.
pub data Stranded { number: SectionNumber, copies: List<(Text, State)> }

pub type Problem =
  | gap(first: Int, last: Int)
  | repeated(SectionNumber)
  | faulty(SectionNumber, Fault)
  | ends_early(SectionNumber)  // It ends the file, but later sections were found.
  | unfinished(SectionNumber)  // It continues on another tape, but nothing later was found.

pub table Fault | message: Str {
  no_header     | "has no header"
  no_trailer    | "has no trailer"
  counts_differ | "has different block counts in its header and trailer"
  disputed_tape | "isn't in every dump of its tape"
  unknown_tape  | "is on a tape whose volume label is lost"
}

// The sections are numbered from 1 without a gap, and each is on a known tape with a header and a
// trailer whose counts agree. The last one ends the file, and the others are continued.
pub spec fn is_whole(links: [Placed]) -> Bool {
  links.size > 0 and every i in 0..links.size {
    links[i].section.number == i + 1
      and is_sound(links[i])
      and ends_file(links[i]) == (i == links.size - 1)
  }
}

pub spec fn is_sound(link: Placed) -> Bool {
  link.place is :on(_)
    and link.section.header_blocks is some(in_header)
    and link.section.end is some(end)
    and (in_header == 0 or in_header == end.blocks)
}

pub spec fn is_readable(link: Placed, register: Register) -> Bool {
  is_sound(link) and link.place is :on(serial) and register.state(serial) is not :lost | :unreadable
}

spec fn ends_file(link: Placed) -> Bool {
  link.section.end is some(end) and end.ending == :end_of_file
}

// The original is sound, and whatever is left of this section's labels says the same.
pub spec fn is_copy_of(placed: Placed, original: Placed) -> Bool {
  is_sound(original)
    and original.section.end is some(end)
    and placed.section.number == original.section.number
    and (placed.section.end is none or placed.section.end == end)
    and if placed.section.header_blocks is some(blocks) { blocks == 0 or blocks == end.blocks }
}

spec fn are_related(a: Placed, b: Placed, register: Register) -> Bool {
  a.place is :on(one) | :disputed(one)
    and b.place is :on(other) | :disputed(other)
    and register.family(one) == register.family(other)
}

// The file fits on one tape, and nothing that was found of it says otherwise.
spec fn is_only_section(original: Placed, found: [Placed]) -> Bool {
  is_whole([original]) and every placed in found { placed.section.number == 1 }
}

// Each section of this number is a copy of the original, and is in its family if it needs to be.
pub spec fn stands_for_all(original: Placed, found: [Placed], register: Register) -> Bool {
  every placed in found {
    if placed.section.number == original.section.number {
      is_copy_of(placed, original)
        and (are_related(placed, original, register) or is_only_section(original, found))
    }
  }
}

pub spec fn counts_once(number: Int, found: [Placed], register: Register) -> Bool {
  any original in found {
    original.section.number == number and stands_for_all(original, found, register)
  }
}

// It's a sound copy of a section that counts once, and is on a usable tape if any sound copy is.
pub spec fn may_be_chosen(link: Placed, found: [Placed], register: Register) -> Bool {
  stands_for_all(link, found, register) and every placed in found {
    if placed.section.number == link.section.number and is_readable(placed, register) {
      is_readable(link, register)
    }
  }
}

// The chain has one copy of each section that counts once, and each of the others as often as it
// was found. Its spares are the other usable tapes that have sound copies.
pub spec fn is_made_from(chain: Chain, found: [Placed], register: Register) -> Bool {
  are_chosen_in_order(chain.links, found, register)
    and (every placed in found { is_kept(placed, chain.links, found, register) })
    and are_spares(chain.spares, chain.links, found, register)
    and chain.stranded.is_empty() == strands_none(chain.links, found, register)
}

spec fn are_chosen_in_order(links: [Placed], found: [Placed], register: Register) -> Bool {
  every j, link in links {
    number = link.section.number
    found.has(link)
      and if counts_once(number, found, register) {
        may_be_chosen(link, found, register)
          and every i in 0..j { links[i].section.number < number }
      } else {
        every i in 0..j { links[i].section.number <= number }
      }
  }
}

spec fn is_kept(placed: Placed, links: [Placed], found: [Placed], register: Register) -> Bool {
  if counts_once(placed.section.number, found, register) {
    any link in links { link.section.number == placed.section.number }
  } else {
    links.count_of(placed) == found.count_of(placed)
  }
}

spec fn are_spares(spares: [Text], links: [Placed], found: [Placed], register: Register) -> Bool {
  every serial: Text {
    spares.has(serial) == any link in links {
      counts_once(link.section.number, found, register) and is_spare(serial, link, found, register)
    }
  }
}

spec fn is_spare(serial: Text, chosen: Placed, found: [Placed], register: Register) -> Bool {
  chosen.place != :on(serial) and any placed in found {
    placed.section.number == chosen.section.number
      and placed.place == :on(serial)
      and is_readable(placed, register)
  }
}

spec fn strands_none(links: [Placed], found: [Placed], register: Register) -> Bool {
  every link in links {
    is_readable(link, register) or not counts_once(link.section.number, found, register)
  }
}

// All of the chain's sections are on tapes that can be read.
pub spec fn is_at_hand(chain: Chain, register: Register) -> Bool {
  every link in chain.links { is_readable(link, register) }
}

// Each section of the chain's version is in it, or is a copy with the same count. In a file of
// several sections, it's in the same family too.
pub spec fn leaves_none_out(chain: Chain, sections: [Placed], register: Register) -> Bool {
  every placed in sections {
    if placed.section.version == chain.version {
      chain.links.has(placed) or any chosen in chain.links {
        is_copy_of(placed, chosen)
          and (are_related(placed, chosen, register) or is_only_section(chosen, chain.links))
      }
    }
  }
}

// Returns one chain for each version.
pub fn chain_sections(sections: [Placed], register: Register) -> List<Chain> {
  claim result.all_distinct(chain => chain.version)
  claim every placed in sections {
    any chain in result { chain.version == placed.section.version }
  }

  claim every chain in result {
    is_made_from(
      chain,
      sections.filter(placed => placed.section.version == chain.version),
      register,
    )
  }

  // Their order doesn't depend on the register.
  claim result.size == by_version(sections).size
  claim every i in 0..result.size { result[i].version == by_version(sections).keys()[i] }

  // No section is made up, and no rival is lost.
  claim every chain in result {
    every link in chain.links { sections.has(link) }
  }

  claim every chain in result { leaves_none_out(chain, sections, register) }
  claim every chain in result {
    if is_whole(chain.links) { chain.stranded.is_empty() == is_at_hand(chain, register) }
  }

  by_version(sections).map((version, found) => chain_version(version, found, register))
}

fn by_version(sections: [Placed]) -> Map<Version, List<Placed>> {
  sections.group_by(placed => placed.section.version)
}

fn chain_version(version: Version, found: [Placed], register: Register) -> Chain {
  proved require every placed in found { placed.section.version == version }
  claim result.version == version
  claim is_made_from(result, found, register)
  claim leaves_none_out(result, found, register)
  claim if is_whole(result.links) { result.stranded.is_empty() == is_at_hand(result, register) }

  sorted = found.sorted_by(placed => (placed.section.number, placed.place.serial() else ""))
  sections = sorted.chunks_by(placed => placed.section.number)
  prove are_sections_of(sections, found) by { chunks_are_sections(sorted) }

  has_later_sections = found.any(placed => placed.section.number > 1)
  var links = List<Placed>(), spares = List<Text>(), stranded = List<Stranded>()
  for at, copies in sections {
    // The three lists are right for the sections so far.
    invariant is_chained_up_to(at, sections, links, found, register)
    invariant are_spares(spares, links, found, register)
    invariant stranded.is_empty() == strands_none(links, found, register)

    spec before = links
    match choose_copy(copies, has_later_sections, register, proof_only(found)) {
      none => {
        links.extend(copies)
        proof rivals_are_added(at, sections, before, spares, found, register)
      }
      some(chosen) => {
        links.push(chosen)
        others = spare_tapes(chosen, copies, register, proof_only(found))
        proof copy_is_added(at, sections, before, chosen, found, register)
        proof spares_are_added(spares, others, before, chosen, found, register)
        spares.append(others)
        if not can_read(chosen, register) { stranded.push(strand(copies, register)) }
      }
    }
  }

  proof every_section_is_chained(sections, links, found, register)
  problems = find_problems(links)
  blocks = if problems.is_empty() { add_up_blocks(links) } else { none }
  Chain { version, links, spares, problems, stranded, blocks }
}

// Returns the first usable sound copy, or else the first sound one. Returns none unless the section
// counts once.
fn choose_copy(
  copies: [Placed],
  has_later_sections: Bool,
  register: Register,
  found: ProofOnly<List<Placed>>,
) -> Placed? {
  proved require is_section_of(copies, found)
  proved require has_later_sections == any placed in found { placed.section.number > 1 }
  claim (result is not none) == counts_once(copies[0].section.number, found, register)
  claim if result is some(chosen) {
    copies.has(chosen) and may_be_chosen(chosen, found, register)
  }

  usable = copies.first_where(placed => can_read(placed, register))
  chosen = try (usable else copies.first_where(has_no_fault))
  if are_copies_of(chosen, copies, has_later_sections, register) { chosen } else { none }
}

// A file that fits on one tape can be read from any copy. With several sections, a second copy of
// one may be left over from a rewrite on the same day, and choosing could mix the two writings. So
// the register has to say that the tapes are copies.
fn are_copies_of(
  chosen: Placed,
  copies: [Placed],
  has_later_sections: Bool,
  register: Register,
) -> Bool {
  end = chosen.section.end else return false
  needs_family = has_later_sections or end.ending == :end_of_volume
  copies.all(placed => {
    in_header = placed.section.header_blocks else 0
    (in_header == 0 or in_header == end.blocks)
      and (placed.section.end is none or placed.section.end == end)
      and (not needs_family or share_family(placed, chosen, register))
  })
}

fn share_family(a: Placed, b: Placed, register: Register) -> Bool {
  a.place.serial() is some(one)
    and b.place.serial() is some(other)
    and register.family(one) == register.family(other)
}

fn spare_tapes(
  chosen: Placed,
  copies: [Placed],
  register: Register,
  found: ProofOnly<List<Placed>>,
) -> List<Text> {
  proved require is_section_of(copies, found) and copies.has(chosen)
  claim every serial: Text {
    result.has(serial) == is_spare(serial, chosen, found, register)
  }

  var spares = List<Text>()
  for at, placed in copies {
    invariant every serial: Text {
      spares.has(serial)
        == (chosen.place != :on(serial) and any i in 0..at {
          copies[i].place == :on(serial) and is_readable(copies[i], register)
        })
    }

    if placed.place != chosen.place and can_read(placed, register) and placed.place is :on(serial) {
      spares.push(serial)
    }
  }

  spares
}

fn strand(copies: [Placed], register: Register) -> Stranded {
  serials = copies.filter(has_no_fault).filter_map(placed => placed.place.serial())
  Stranded {
    number: copies[0].section.number,
    copies: serials.map(serial => (copy serial, register.state(serial))),
  }
}

fn can_read(placed: Placed, register: Register) -> Bool {
  has_no_fault(placed) and placed.place is :on(serial) and register.is_usable(serial)
}

fn has_no_fault(placed: Placed) -> Bool { fault_of(placed) is none }

fn fault_of(placed: Placed) -> Fault? {
  in_header = placed.section.header_blocks else return :no_header
  end = placed.section.end else return :no_trailer

  // A header is written before the blocks are counted, so it normally says 0.
  if in_header != 0 and in_header != end.blocks { return :counts_differ }
  match placed.place {
    :on(_) => none
    :disputed(_) => :disputed_tape
    :unknown => :unknown_tape
  }
}

fn find_problems(links: [Placed]) -> List<Problem> {
  require links.size > 0
  claim result.is_empty() == is_whole(links)

  var problems = List<Problem>(), expected = 1
  highest = links[links.size - 1].section.number
  for at, link in links {
    invariant expected == if at == 0 { 1 } else { links[at - 1].section.number + 1 }
    invariant problems.is_empty() == every i in 0..at {
      links[i].section.number == i + 1
        and is_sound(links[i])
        and ends_file(links[i]) == (i + 1 >= highest)
    }

    number = link.section.number
    if number > expected { problems.push(:gap(expected, number - 1)) }
    if number < expected { problems.push(:repeated(number)) }
    if fault_of(link) is some(fault) { problems.push(:faulty(number, fault)) }
    ending = link.section.end?.ending
    if ending == :end_of_file and number < highest { problems.push(:ends_early(number)) }
    if ending == :end_of_volume and number >= highest { problems.push(:unfinished(number)) }
    expected = number + 1
  }

  problems
}

fn add_up_blocks(links: [Placed]) -> Int {
  links.sum(link => link.section.end?.blocks else panic("a whole chain has every trailer"))
}
