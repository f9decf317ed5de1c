// The catalog and the requests name a file by as much as their authors know of it.
import ./label { Created, Version }

// A field that's none stands for any value.
pub data Pattern {
  name: Text,
  created: Created? = none,
  generation: Int? = none,
  revision: Int? = none,
  set: Text? = none,
  sequence: Int? = none,
}

// Returns the pattern that covers this version and no other.
pub fn exactly(version: Version) -> Pattern {
  Pattern {
    name: version.name,
    created: version.created,
    generation: version.generation,
    revision: version.revision,
    set: version.set,
    sequence: version.sequence,
  }
}

// Returns true if `other` says all that this pattern says.
pub fn Pattern.covers(self, other: Pattern) -> Bool {
  @name == other.name
    and (@created is none or @created == other.created)
    and (@generation is none or @generation == other.generation)
    and (@revision is none or @revision == other.revision)
    and (@set is none or @set == other.set)
    and (@sequence is none or @sequence == other.sequence)
}

pub proof fn exactly_covers_one_version(a: Version, b: Version) {
  claim exactly(a).covers(exactly(b)) == (a == b)
}
