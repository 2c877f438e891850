# Notes

## Open questions
- **SPEC.md asks for any element type, and Stet allows nearly any.** Versions share their elements,
  and the language can't share a value that borrows (a `Str`), that has a cleanup (an open file) or
  that must be finished. The compiler refuses a queue of those, so queue a `Text` or an id instead.
  An element needn't be copyable, comparable or printable.
- **A program that has claims can't be released if it queues stored functions.** It builds and
  runs, but Stet proves the claims on the queue's types again for each element type, and can't for
  one that holds a function. Queue a variant that says what to do instead. Should the package drop
  its types' claims and its `proved require` lines to allow it? Every importer's proof would then
  have to carry the fact that its queue is valid.

## Rules that must always hold
1. Elements come out in the order they went in, and none is lost or comes out twice.
2. Nothing that I do to one version changes another.
3. No push, pop or peek does more than a fixed amount of work, however long the queue is and however
   often I go back to the same version. Freeing memory isn't counted.
4. A fold visits the elements in the order that popping would, even in mid-rotation, and takes
   linear time.
5. No queue makes a call panic, whether it's empty or has millions of elements.

## Other rules
- A popped item may stay in memory for a while, because the rest of its chunk of up to 256 is still
  queued, or a rotation or its leftovers refer to that chunk. Later pushes and pops release it, and
  an empty queue holds no items.
- Queues can't be compared with `==`, since equal contents may be at different stages of a rotation.
  Compare their `to_list()`.
