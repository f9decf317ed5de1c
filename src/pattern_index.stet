// Finds the patterns that cover a file, without trying each of them. Patterns come in at most 32
// shapes, and only one pattern of each shape can cover a given file.
import ./pattern { Pattern, matches }

pub type PatternIndex { pub readonly patterns: Set<Pattern>, shapes: Set<Shape> }
  claim every known in @patterns { @shapes.has(shape_of(known)) }

// Which of its fields a pattern gives.
pub data Shape { created: Bool, generation: Bool, revision: Bool, set: Bool, sequence: Bool }

pub fn PatternIndex.of(patterns: [Pattern]) -> PatternIndex {
  claim every known: Pattern { result.patterns.has(known) == patterns.has(known) }

  PatternIndex { patterns: Set.of(patterns), shapes: Set.of(patterns.map(shape_of)) }
}

// Returns each pattern once.
pub fn PatternIndex.covering(self, file: Pattern) -> List<Pattern> {
  claim every known: Pattern {
    result.has(known) == (@patterns.has(known) and matches(known, file))
  }

  var found = List<Pattern>()
  for shape in @shapes {
    invariant every known in found { @patterns.has(known) and matches(known, file) }
    invariant every known in @patterns {
      if matches(known, file) { _rest.has(shape_of(known)) or found.has(known) }
    }

    candidate = cut_to(shape, file)
    if @patterns.has(candidate) and not found.has(candidate) { found.push(candidate) }
  }

  found
}

// Returns the positions of the items whose files each pattern matches.
pub fn find_matches<T>(
  patterns: [Pattern],
  items: [T],
  file_of: fn(T) -> Pattern,
) -> Map<Pattern, List<Size>> {
  claim every known in patterns {
    every i: Size {
      positions_for(result, known).has(i) == (i < items.size and matches(known, file_of(items[i])))
    }
  }

  index = PatternIndex.of(patterns)
  var matching = Map<Pattern, List<Size>>()
  for at, item in items {
    invariant every known in patterns {
      every i: Size {
        positions_for(matching, known).has(i) == (i < at and matches(known, file_of(items[i])))
      }
    }

    add_position(edit matching, index.covering(file_of(item)), at)
  }

  matching
}

fn add_position(edit matching: Map<Pattern, List<Size>>, patterns: [Pattern], position: Size) {
  claim every known: Pattern {
    every i: Size {
      positions_for(matching, known).has(i)
        == (positions_for(old matching, known).has(i) or (i == position and patterns.has(known)))
    }
  }

  for at, known in patterns {
    invariant every other: Pattern {
      every i: Size {
        positions_for(matching, other).has(i)
          == (positions_for(old matching, other).has(i)
            or (i == position and patterns[..at].has(other)))
      }
    }

    matching.get_or_insert(known, []).push(position)
  }
}

pub fn positions_for(matching: Map<Pattern, List<Size>>, known: Pattern) -> [Size] {
  if matching.get(known) is some(positions) { positions } else { [] }
}

pub fn shape_of(file: Pattern) -> Shape {
  Shape {
    created: file.created is not none,
    generation: file.generation is not none,
    revision: file.revision is not none,
    set: file.set is not none,
    sequence: file.sequence is not none,
  }
}

pub fn Shape.is_given_by(self, file: Pattern) -> Bool { shape_of(cut_to(self, file)) == self }

pub fn cut_to(shape: Shape, file: Pattern) -> Pattern {
  claim matches(result, file)
  claim every other: Pattern {
    if shape_of(other) == shape and matches(other, file) { other == result }
  }

  Pattern {
    name: file.name,
    created: if shape.created { file.created } else { none },
    generation: if shape.generation { file.generation } else { none },
    revision: if shape.revision { file.revision } else { none },
    set: if shape.set { file.set } else { none },
    sequence: if shape.sequence { file.sequence } else { none },
  }
}
