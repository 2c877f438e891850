// Gives each distinct version of a queue an id. Fingerprints only say where to look, and `==`
// always has the last word.
import ./fingerprint { Fingerprint }
import ./rtqueue { Queue }
import ./scored { ScoredQueue, Scoring }

pub type Register<T: Owned + Equal> {
  scoring: Scoring<T>,

  // A version's id is its position.
  versions: List<Queue<T>>,
  ids_by_fingerprint: Map<Int, List<Size>>,
}
  claim every _, ids in @ids_by_fingerprint {
    every id in ids { id < @versions.size }
  }

// This lets one call take either kind of queue.
internal trait AnyQueue<T: Owned> {
  plain(self) -> read Queue<T> uses nothing
  scored(self) -> read ScoredQueue<T>? uses nothing
}

pub Queue<T: Owned> is AnyQueue<T> {
  fn plain(self) -> read Queue<T> { self }
  fn scored(self) -> read ScoredQueue<T>? { none }
}

pub ScoredQueue<T: Owned> is AnyQueue<T> {
  fn plain(self) -> read Queue<T> { @queue }
  fn scored(self) -> read ScoredQueue<T>? { self }
}

// An empty register. It's quickest with versions that have this scoring function.
pub fn Register.new(take score: fn(T) -> Int) -> Register<T> {
  Register { scoring: Scoring { score }, versions: [], ids_by_fingerprint: Map() }
}

// How many ids have been given out.
pub fn Register.id_count(self) -> Size { @versions.size }

// Returns the version's id, and whether it was new. New versions get 0, 1, 2 and so on.
pub fn Register.enter(edit self, version: any AnyQueue<T>) -> (Int, Bool) {
  fingerprint = @fingerprint_of(version)
  if @find(version.plain(), fingerprint) is some(id) { return (id, false) }

  id = @versions.size
  @versions.push(version.plain())
  @ids_by_fingerprint.get_or_insert(fingerprint, []).push(id)
  (id, true)
}

// The version's id, or none if no equal version has been entered.
pub fn Register.id_of(self, version: any AnyQueue<T>) -> Int? {
  @find(version.plain(), @fingerprint_of(version))
}

fn Register.find(self, queue: Queue<T>, fingerprint: Int) -> Int? {
  for id in try @ids_by_fingerprint.get(fingerprint) {
    if @versions[id] == queue { return id }
  }

  none
}

// The fingerprint that the version would have with the register's scoring function.
fn Register.fingerprint_of(self, version: any AnyQueue<T>) -> Int {
  if version.scored() is some(queue) and queue.scoring.score == @scoring.score {
    return queue.fingerprint()
  }

  var fingerprint = Fingerprint.new()
  for item in version.plain().in_order() {
    fingerprint = fingerprint.with_newest(@scoring.score(item))
  }

  fingerprint.value
}
