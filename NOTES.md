# Notes

## Open questions
- When is a version's scoring function the register's own? Stet can only compare functions by `==`,
  which also holds if their stored arguments are 0.0 and -0.0, or Sets or Maps in different orders.
  A function that scores by such a difference can't be noticed in constant time. So the promise that
  equal items get the same score is taken to cover functions that are `==`. If it's broken, equal
  versions may get different ids, but unequal ones never share one. The alternative is to spend
  linear time on every version whose function stores an argument.
- Does "prints as a list would" cover log lines? It's taken to mean ordinary strings, so `Log.line`
  and `Console.line` quote a queue as one text, where they'd quote a list's items one by one. Stet
  gives a type one wording for both, and the log's would escape items differently in ordinary
  strings.

## Rules that must always hold
1. Elements come out in the order they went in, and none is lost or comes out twice.
2. Nothing that I do to one version changes another.
3. No push, pop or peek does more than a fixed amount of work, however long the queue is and however
   often I go back to the same version. Freeing memory isn't counted.
4. A fold visits the elements in the order that popping would, even in mid-rotation, and takes
   linear time.
5. No queue makes a call panic, whether it's empty or has millions of elements.
6. Whether my program can be released doesn't depend on its having a claim that has nothing to do
   with a queue, whatever it queues.
7. My own proofs never have to say that a queue is valid.
8. Two versions are equal exactly when the lists of their items would be, however they were reached
   and scored. Different sizes are told apart in constant time, and the rest in linear time.
9. A fingerprint depends only on the scores of the items now queued, in their order. It's the same
   in every run, and takes constant time.
10. Two versions get the same id from a register exactly when they're equal, whatever their
    histories and fingerprints, and an id never changes.
11. Rules 1 to 7 also hold for a queue with a fingerprint, apart from what my scoring function does.
12. A plain queue asks nothing of its items, and pays no time or memory for fingerprints.

## Other rules
- A popped item may stay in memory for a while, because the rest of its chunk of up to 256 is still
  queued, or a rotation or its leftovers refer to that chunk. Later pushes and pops release it, and
  an empty queue holds no items.
- A version that isn't equal to itself, such as one that holds a NaN, gets a new id each time it's
  entered, and looking it up gives none.
- A register keeps the first version that got each id, and so its items, until it's dropped.
