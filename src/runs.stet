// Puts tapes in order. `next` gives the tape on which a tape's last file continues, and the tapes
// that it links make a run.

// No tape continues two others.
pub spec fn never_merge(next: Map<Text, Text>) -> Bool {
  every a, after_a in next {
    every b, after_b in next {
      if after_a == after_b { a == b }
    }
  }
}

pub spec fn starts_run(serial: Text, next: Map<Text, Text>) -> Bool {
  every _, later in next { later != serial }
}

// Each of the first `count` tapes is directly followed by its next one.
pub spec fn keeps_runs(order: [Text], count: Int, next: Map<Text, Text>) -> Bool {
  every i in 0..min(count, order.size) {
    if next.get(order[i]) is some(later) { i + 1 < order.size and order[i + 1] == later }
  }
}

// Returns the runs one after another, in order of their first serials. A run that loops has no
// first tape, and is left out, so the caller has to prove that none does.
pub fn in_order(serials: [Text], next: Map<Text, Text>) -> List<Text> {
  proved require never_merge(next) and every _, later in next { serials.has(later) }
  claim terminates
  claim result.all_distinct(serial => serial)
  claim every serial in result { serials.has(serial) }
  claim every serial in serials {
    if starts_run(serial, next) { result.has(serial) }
  }

  claim keeps_runs(result, result.size, next)

  continuations = Set.of(next.values())
  starts = serials.filter(serial => not continuations.has(serial)).sorted()
  var order = List<Text>(), waiting = Set.of(serials)
  for at, start in starts {
    invariant is_progress(order, waiting, serials, next) and keeps_runs(order, order.size, next)
    invariant every i in 0..at { order.has(starts[i]) }

    prove starts_run(start, next) and serials.has(start)
    var serial = start
    while waiting.swap_remove(serial) {
      decreases waiting.size
      invariant is_progress(order, waiting, serials, next)
      invariant every i in 0..at { order.has(starts[i]) }
      invariant serials.has(serial)
      invariant keeps_runs(order, order.size - 1, next)
      invariant (serial == start and keeps_runs(order, order.size, next))
        or (order.size > 0
          and next.get(order[order.size - 1]) == serial
          and order.has(start)
          and waiting.has(serial))

      order.push(serial)
      later = next.get(serial) else break
      prove not starts_run(later, next)
      prove every i in 1..order.size { order[i - 1] != serial }
      prove every i in 0..order.size { order[i] != later }
      serial = later
    }
  }

  order
}

spec fn is_progress(
  order: [Text],
  waiting: Set<Text>,
  serials: [Text],
  next: Map<Text, Text>,
) -> Bool {
  order.all_distinct(serial => serial)
    and (every serial in order { serials.has(serial) and not waiting.has(serial) })
    and (every serial in serials { order.has(serial) or waiting.has(serial) })
    and every i in 0..order.size {
      starts_run(order[i], next) or (i > 0 and next.get(order[i - 1]) == order[i])
    }
}
