# Notes

## Open questions
1. Is it enough that run numbers less than 9 × 10¹⁸ apart are always told apart? A run may be any of
   2⁶⁴ numbers, and a fingerprint is one of 2⁶³, so rule 16 can't hold for every pair without a sixth
   number in the label. Two runs share a fingerprint just when they differ by a multiple of
   9,172,280,023,384,029,625.

## Rules that must always hold
1. After an exchange, every connected border cell holds exactly the bits of the interior cell that it
   mirrors, in every field, however the neighbor is turned and whichever method copied it.
2. My interior cells are never overwritten, and nor is a border cell that I didn't connect.
3. Unless I mark a connection as partial, either both of the sides that it joins are wholly filled,
   or I'm told when I plan. If I gave no offset, I'm told if their sizes differ, marked or not.
4. If a border cell would have two sources, I'm told when I plan.
5. A block sends each neighbor one message, which holds only the values that the neighbor needs.
6. A call that refuses my data has changed none of it.
7. If two plans differ only in the order of the connections, or in the ends that they're listed from,
   a message packed by one and unpacked by the other fills every cell correctly.
8. However the blocks are shared and whatever order the bundles arrive in, a ready block's border is
   exactly what one whole-grid exchange would have given it in the step's chosen fields, from the
   interiors as they were at each process's start.
9. A bundle that's repeated, misdirected or from another step is refused, and changes nothing.
10. A process sends one bundle to each other process that needs its cells, and none to itself. A
    bundle has one value for each chosen field of each needed cell, and no more.
11. Every process refuses a faulty grid with the error that a plan gives, whoever owns the fault.
12. Neither a fingerprint nor a bundle's values depend on the connections' order, ends or marks.
13. Once it's made, a share's memory follows its own blocks and their neighbors, plus a few numbers
    at most for every other block. Making it takes only a few hundred bytes for each other connection.
14. A step never changes a field that it didn't choose.
15. A share never starts the same step number twice.
16. A bundle from a run with another number is refused, and changes nothing.
17. A label can't be built without all five of its numbers, and a bundle that has another first field
    is refused.
18. I can prove that my own calls to plan, pack, unpack, exchange or use a share never panic.

## Other rules
- "One message for each neighboring pair" means one in each direction. A block that wraps onto itself
  sends itself one.
- Edges and corners aren't worked out from the faces. One is filled only if a connection reaches it.
- A connection that's listed twice is refused as two sources, even if it's listed once from each end.
- A neighbor that's thinner than the border is refused, and so is wrapping a flat grid's thin axis onto
  itself. A thin axis with no connection is fine, and a thin neighbor that an offset slides into an
  edge of the border fills just the layers that it has.
- A side may be folded onto itself if both directions of the connection are the same copy. If they
  overlap in any other way, they count as two sources.
- The depth and the number of fields are the same for every block, and are at least 1.
- An offset that leaves the neighbor out of the border's reach is refused.
- If a grid has several faults, the one that's reported is in its depth, its fields or its blocks, or
  else in the earliest connection that can't be added. A gap comes after all of those. It names the
  earliest unmarked connection that has one, and that connection's block before its neighbor.
- Before a share's first start, no block is ready, every process that sends to it is awaited, and a
  bundle is refused as being from another step.
- A step lasts until the next start, which may come before it has finished. After `finish`, its
  blocks are still ready and its bundles are still refused as repeats.
- `start` checks the step number, the choice, the number of blocks, their sizes, the number of
  bundles, their sizes and the scratch list, in that order. `receive` checks the values and then all
  of the share's blocks.
- Choosing every field is the same as making no choice, so one process may do each in the same step.
- An outbox suits every choice that has the same number of fields, and no other. That goes for its
  scratch list too.
- Asking for sizes or storage with a faulty choice fails with the error that `start` would give.
- Two connections count as the same in a fingerprint if they mirror the same cells, as when a corner
  is turned about its own diagonal, or an offset of zero is spelled out.
- A share is refused if one of its bundles, or the copies between its own blocks, would have more
  values than a list can hold. That comes after every other fault.
