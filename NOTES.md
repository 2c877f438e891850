# Notes

## Open questions
None.

## Rules that must always hold
1. Elements come out in the order they went in, and none is lost or comes out twice.
2. Nothing that I do to one version changes another.
3. No push, pop or peek does more than a fixed amount of work, however long the queue is and however
   often I go back to the same version. Freeing memory isn't counted.
4. A fold visits the elements in the order that popping would, even in mid-rotation, and takes
   linear time.
5. No queue makes a call panic, whether it's empty or has millions of elements.
6. Whether my program can be released doesn't depend on its having a claim that has nothing to do
   with a queue, whatever it queues.
7. My own proofs never have to say that a queue is valid.

## Other rules
- A popped item may stay in memory for a while, because the rest of its chunk of up to 256 is still
  queued, or a rotation or its leftovers refer to that chunk. Later pushes and pops release it, and
  an empty queue holds no items.
- Queues can't be compared with `==`, since equal contents may be at different stages of a rotation.
  Compare their `to_list()`.
