// Finds the missing rows that could be a request's file, without trying each of them. A row could
// be it if, cut down to the fields that the request gives, it covers the request.
import ./inventory { Entry }
import ./newness { find_leaders, find_unbeaten, is_at_least_as_new, is_newer, supersedes }
import ./pattern { Pattern, could_be }
import ./pattern_index { PatternIndex, Shape, cut_to, shape_of }

// It serves the requests of one shape. Of the rows that are cut alike, it keeps only the leaders.
pub type MissingIndex { cuts: PatternIndex, leaders: Map<Pattern, List<Entry>> }

pub spec fn MissingIndex.is_for(self, shape: Shape, rows: [Entry]) -> Bool {
  (every cut, leaders in @leaders {
    every leader in leaders { rows.has(leader) and cut_to(shape, leader.file()) == cut }
  })
    and every row in rows {
      @cuts.patterns.has(cut_to(shape, row.file()))
        and @leaders.get(cut_to(shape, row.file())) is some(leaders)
        and any leader in leaders { is_at_least_as_new(leader.file(), row.file()) }
    }
}

pub fn MissingIndex.of(rows: [Entry], shape: Shape) -> MissingIndex {
  claim result.is_for(shape, rows)

  groups = rows.group_by(row => cut_to(shape, row.file()))
  var leaders = Map<Pattern, List<Entry>>()
  for cut, alike in groups {
    invariant every known, kept in leaders { groups.get(known) is some(all) and lead(kept, all) }
    invariant every known, _ in groups { _rest.has(known) or leaders.has(known) }

    leaders[cut] = leaders_of(alike)
  }

  MissingIndex { cuts: PatternIndex.of(leaders.keys()), leaders }
}

spec fn lead(leaders: [Entry], rows: [Entry]) -> Bool {
  (every leader in leaders { rows.has(leader) }) and every row in rows {
    any leader in leaders { is_at_least_as_new(leader.file(), row.file()) }
  }
}

fn leaders_of(rows: [Entry]) -> List<Entry> {
  claim lead(result, rows)

  find_leaders(rows).map(at => rows[at])
}

// Returns the newest row that could be the request's file, of those that are newer than `file`.
pub fn MissingIndex.newer_than(
  self,
  file: Pattern,
  request: Pattern,
  rows: ProofOnly<List<Entry>>,
) -> Entry? {
  proved require @is_for(shape_of(request), rows)
  claim if result is some(row) {
    rows.has(row) and could_be(request, row.file()) and supersedes(row.file(), file)
  }

  claim every row in rows {
    if could_be(request, row.file()) { not supersedes(row.file(), result?.file() else file) }
  }

  leaders = @cuts.covering(request)
    .flat_map(cut => @leaders.get(cut) else panic("each cut has its leaders"))
  prove every leader in leaders { rows.has(leader) and could_be(request, leader.file()) }
  prove every row in rows {
    if could_be(request, row.file()) {
      any leader in leaders { is_at_least_as_new(leader.file(), row.file()) }
    }
  }

  find_unbeaten(leaders).first_where(row => is_newer(row.file(), file))
}
