// Lists a register's ids by fingerprint, so that a version is compared with few others.
//
// A version that isn't equal to itself, such as one that holds a NaN, equals no other either. It
// can never be found, and listing it each time would make every later search slower. So it gets no
// candidates, and isn't listed. But it takes linear time to tell, so each of the two functions here
// skips that question where it would cost more than it could save.
import ./rtqueue { Queue, lists_match }

internal type IdIndex { ids_by_fingerprint: Map<Int, List<Size>> }

internal spec fn IdIndex.ids_with(self, fingerprint: Int) -> [Size] {
  if @ids_by_fingerprint.get(fingerprint) is some(ids) { ids } else { [] }
}

// This is `equals_itself` for a proof.
internal spec fn matches_itself<T: Owned + Equal>(queue: Queue<T>) -> Bool {
  lists_match(queue.items(), queue.items())
}

internal fn IdIndex.new() -> IdIndex { IdIndex { ids_by_fingerprint: Map() } }

// The ids of the versions that this one might equal.
internal fn IdIndex.candidates<T: Owned + Equal>(
  self,
  queue: Queue<T>,
  fingerprint: Int,
) -> [Size] {
  from self
  claim if matches_itself(queue) { result == @ids_with(fingerprint) }

  ids = @ids_by_fingerprint.get(fingerprint) else return []

  // With one id, asking would only double the work.
  if ids.size == 1 or equals_itself(queue) { ids } else { [] }
}

// Lists a new version's id.
internal fn IdIndex.add<T: Owned + Equal>(edit self, id: Size, queue: Queue<T>, fingerprint: Int) {
  claim if matches_itself(queue) { @ids_with(fingerprint).has(id) }
  claim every other: Int {
    every listed in (old self).ids_with(other) { @ids_with(other).has(listed) }
  }

  edit ids = @ids_by_fingerprint.get_or_insert(fingerprint, [])

  // A new fingerprint has to be entered in constant time, so there's no time to ask.
  if ids.is_empty() or equals_itself(queue) { ids.push(id) }
}

fn equals_itself<T: Owned + Equal>(queue: Queue<T>) -> Bool { queue == queue }
