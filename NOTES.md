# Notes

## Open questions
None.

## Rules that must always hold
These hold for both kinds of queue, apart from what my scoring function does.

1. Items come out in the order they went in, and none is lost or comes out twice. The one exception
   to that order is a push at the front, whose item goes ahead of all that are queued. So the next
   pop gives that item, and a version with the same items as the one that I started from.
2. Nothing that I do to one version changes another.
3. No push at either end, pop or peek does more than a fixed amount of work, however long the queue
   is and however often I go back to the same version. Freeing memory isn't counted.
4. A fold visits the items in the order that popping would, even in mid-rotation, and takes linear
   time.
5. No queue makes a call panic, whether it's empty or has millions of items.
6. Whether my program can be released doesn't depend on luck, or on its having a claim that has
   nothing to do with a queue, whatever it queues, even items that hold queues of their own type.
7. My own proofs never have to say that a queue is valid.
8. Two versions are equal exactly when the lists of their items would be, however they were reached
   and scored. Different sizes are told apart in constant time, and the rest in linear time.
9. If I keep only so many items, counting those in my snapshots and registers, my program's memory
   stays steady. No version holds an item that it has popped.

These are about fingerprints and registers.

10. A plain queue asks nothing of its items, and pays no time or memory for fingerprints.
11. A fingerprint depends only on the scores of the items now queued, in their order. It's the same
    in every run, and takes constant time.
12. Two versions get the same id from a register exactly when they're equal, whatever their
    histories and fingerprints, and an id never changes. I promise that equal items get the same
    score, and that scoring functions which compare as equal score alike.
13. A version whose fingerprint is new is entered in constant time on average. Entering one that
    isn't equal to itself, however often, doesn't make a register slower and slower.
