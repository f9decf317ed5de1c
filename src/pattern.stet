// The catalog and the requests name a file by as much as their authors know of it.
import ./label { Created, Version }

// A field that's none stands for any value.
pub data Pattern {
  name: Text,
  created: Created? = none,
  generation: Int? = none,
  revision: Int? = none,
  set: Text? = none,
  sequence: Int? = none,
}

// The claims use this and `matches`, and the code uses `exactly` and a PatternIndex. They're kept
// apart so that a slip in the code is caught.
//
// The version has the name, and each other value that the pattern gives.
pub spec fn describes(pattern: Pattern, version: Version) -> Bool {
  pattern.name == version.name
    and allows(pattern.created, version.created)
    and allows(pattern.generation, version.generation)
    and allows(pattern.revision, version.revision)
    and allows(pattern.set, version.set)
    and allows(pattern.sequence, version.sequence)
}

// The file is known by the name, and gives each other value that the request gives.
pub spec fn matches(request: Pattern, file: Pattern) -> Bool {
  request.name == file.name
    and is_repeated(request.created, file.created)
    and is_repeated(request.generation, file.generation)
    and is_repeated(request.revision, file.revision)
    and is_repeated(request.set, file.set)
    and is_repeated(request.sequence, file.sequence)
}

// The two agree in every field that both give, so they may be the same file.
pub spec fn could_be(request: Pattern, file: Pattern) -> Bool {
  request.name == file.name
    and agree(request.created, file.created)
    and agree(request.generation, file.generation)
    and agree(request.revision, file.revision)
    and agree(request.set, file.set)
    and agree(request.sequence, file.sequence)
}

spec fn agree<T: Exact>(a: T?, b: T?) -> Bool {
  if a is some(one) and b is some(other) { one == other }
}

spec fn allows<T: Exact>(wanted: T?, actual: T) -> Bool {
  if wanted is some(value) { value == actual }
}

spec fn is_repeated<T: Exact>(wanted: T?, known: T?) -> Bool {
  if wanted is some(value) { known is some(actual) and value == actual }
}

// Returns the pattern that covers this version and no other.
pub fn exactly(version: Version) -> Pattern {
  claim every request: Pattern { matches(request, result) == describes(request, version) }
  claim every other: Version { describes(result, other) == (other == version) }

  Pattern {
    name: version.name,
    created: version.created,
    generation: version.generation,
    revision: version.revision,
    set: version.set,
    sequence: version.sequence,
  }
}

// Counts the fields that are filled in, besides the name.
pub fn Pattern.field_count(self) -> Int {
  [@created is none, @generation is none, @revision is none, @set is none, @sequence is none].count(
    is_left_out => not is_left_out
  )
}
