// Gives each distinct version of a queue an id. Fingerprints only say where to look, and `==`
// always has the last word.
import ./fingerprint { Fingerprint, follows_push, value_of }
import ./id_index { IdIndex, matches_itself }
import ./rtqueue { Queue, lists_match }
import ./scored { ScoredQueue, Scoring }

pub type Register<T: Owned + Equal> {
  internal readonly scoring: Scoring<T>,

  // A version's id is its position.
  versions: List<Queue<T>>,
  index: IdIndex,
}

// This lets one call take either kind of queue.
internal trait AnyQueue<T: Owned> {
  plain(self) -> read Queue<T> uses nothing
  scored(self) -> read ScoredQueue<T>? uses nothing
    claim if result is some(version) { identical(version.queue, @plain()) }
}

pub Queue<T: Owned> is AnyQueue<T> {
  fn plain(self) -> read Queue<T> { self }
  fn scored(self) -> read ScoredQueue<T>? { none }
}

pub ScoredQueue<T: Owned> is AnyQueue<T> {
  fn plain(self) -> read Queue<T> { @queue }
  fn scored(self) -> read ScoredQueue<T>? { self }
}

// Whether each version that equals itself is listed under its fingerprint, and no two are equal.
// `new` and `enter` claim this. A type's claim mustn't compare items (see Queue).
internal spec fn Register.is_well_indexed(self) -> Bool {
  every id in 0..@versions.size {
    (if matches_itself(@versions[id]) { @is_listed(id, @versions[id]) })
      and every earlier in 0..id { not @is_id_of(earlier, @versions[id]) }
  }
}

// Whether the promises about scoring are kept, so that any equal version will be found. Code can't
// check the second: functions that are `==` may store 0.0 and -0.0 (see README.md).
internal spec fn Register.can_find(self, scored: read ScoredQueue<T>?) -> Bool {
  @scoring.scores_equal_items_alike()
    and if scored is some(queue) and queue.scoring.score == @scoring.score {
      queue.has_true_fingerprint() and identical(queue.scoring.value, @scoring)
    }
}

internal spec fn Register.is_id_of(self, id: Int, queue: Queue<T>) -> Bool {
  0 <= id < @versions.size and lists_match(@versions[id].items(), queue.items())
}

internal spec fn Register.lacks(self, queue: Queue<T>) -> Bool {
  every id in 0..@versions.size { not @is_id_of(id, queue) }
}

// Whether the id is listed where a search for this version would look.
spec fn Register.is_listed(self, id: Int, queue: Queue<T>) -> Bool {
  @index.ids_with(@true_fingerprint(queue)).has(id)
}

spec fn Register.true_fingerprint(self, queue: Queue<T>) -> Int {
  value_of(@scoring.scores(queue.items()))
}

// An empty register. It's quickest with versions that have this scoring function.
pub fn Register.new(take score: fn(T) -> Int) -> Register<T> {
  claim result.id_count() == 0
  claim result.is_well_indexed() and identical(result.scoring.score, old score)

  Register { scoring: Scoring { score }, versions: [], index: IdIndex.new() }
}

// How many ids have been given out.
pub fn Register.id_count(self) -> Size { @versions.size }

// Returns the version's id, and whether it was new. New versions get 0, 1, 2 and so on.
pub fn Register.enter(edit self, version: any AnyQueue<T>) -> (Int, Bool) {
  claim if result.1 { result.0 == old @versions.size } else { @is_id_of(result.0, version.plain()) }

  // A new version goes at the end, and no other's id changes.
  claim identical(
    @versions,
    if result.1 { old @versions + [version.plain()] } else { old @versions },
  )
  claim identical(@scoring, old @scoring)

  // So it's only new if it equals no earlier one.
  claim if (old self).is_well_indexed() and @can_find(version.scored()) { @is_well_indexed() }

  fingerprint = @fingerprint_of(version)
  if @find(version.plain(), fingerprint) is some(id) { return (id, false) }

  id = @versions.size
  @versions.push(version.plain())
  @index.add(id, version.plain(), fingerprint)
  (id, true)
}

// The version's id, or none if no equal version has been entered.
pub fn Register.id_of(self, version: any AnyQueue<T>) -> Int? {
  claim if result is some(id) { @is_id_of(id, version.plain()) }
  claim if result is none and @is_well_indexed() and @can_find(version.scored()) {
    @lacks(version.plain())
  }

  @find(version.plain(), @fingerprint_of(version))
}

fn Register.find(self, queue: Queue<T>, fingerprint: Int) -> Int? {
  spec is_searchable = @is_well_indexed() and @scoring.scores_equal_items_alike()
  claim if result is some(id) {
    @is_id_of(id, queue)
  } else {
    every id in @index.ids_with(fingerprint) { not @is_id_of(id, queue) }
  }

  // No other list could have it.
  claim if result is none and is_searchable and fingerprint == @true_fingerprint(queue) {
    @lacks(queue)
  }

  proof if is_searchable { one_list_suffices(self, queue) }
  for id in @index.candidates(queue, fingerprint) {
    // `@versions[id]` would need a claim on the type, which every program with claims proves again.
    if @versions.get(id) is some(known) and known == queue { return id }
  }

  none
}

// The fingerprint that the version would have with the register's scoring function.
fn Register.fingerprint_of(self, version: any AnyQueue<T>) -> Int {
  claim if @can_find(version.scored()) { result == @true_fingerprint(version.plain()) }

  if version.scored() is some(queue) and queue.scoring.score == @scoring.score {
    return queue.fingerprint()
  }

  var fingerprint = Fingerprint.new()
  spec scores = @scoring.scores(version.plain().items())
  for at, item in version.plain().in_order() {
    invariant fingerprint.is_of(scores[..at])

    score = @scoring.score(item)
    proof follows_push(fingerprint, scores[..at], score)
    prove scores[..at + 1] == scores[..at] + [score]
    fingerprint = fingerprint.with_last(score)
  }

  fingerprint.value
}

// Equal versions have the same scores, and so are listed under the same fingerprint.
proof fn one_list_suffices<T: Owned + Equal>(register: Register<T>, queue: Queue<T>) {
  require register.is_well_indexed() and register.scoring.scores_equal_items_alike()
  claim every id in 0..register.versions.size {
    if register.is_id_of(id, queue) { register.is_listed(id, queue) }
  }

  // A version that equals another equals itself. Without this, the proof takes a long search.
  prove every id in 0..register.versions.size {
    if register.is_id_of(id, queue) { matches_itself(register.versions[id]) }
  }
}

internal proof fn has_one_id<T: Owned + Equal>(
  register: Register<T>,
  queue: Queue<T>,
  id: Int,
  other: Int,
) {
  require register.is_well_indexed()
  claim if register.is_id_of(id, queue) and register.is_id_of(other, queue) { id == other }
}
