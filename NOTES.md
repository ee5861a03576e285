# Notes

## Rules that must always hold
1. **Borders.** After an exchange, every connected border cell holds exactly the bits of the interior
   cell that it mirrors, in every field, however the neighbor is turned and whichever method copied it.
2. **Shares.** However the blocks are shared and whatever order the bundles arrive in, a ready block's
   border is exactly what one whole-grid exchange would have given it in the step's chosen fields, from
   the interiors as they were at each process's start.
3. **What's left alone.** Nothing overwrites my interior cells, a border cell that I didn't connect, or
   a field that the step didn't choose.
4. **Faulty grids.** I'm told when I plan if a border cell would have two sources, if a connection
   that I didn't mark as partial leaves a gap in either of its sides, or if a connection with no offset
   joins sides of different sizes, marked or not. Every process's share gives the same error as a plan,
   whoever owns the fault.
5. **Refusals.** A call that refuses my data has changed none of it. A share refuses to start the same
   step number twice. It refuses a bundle that's repeated or misdirected, or has another step or another
   first field. It also refuses one from a run with another number, if the two numbers are at most
   9 × 10¹⁸ apart. A label can't be built without all five of its numbers.
6. **What's sent.** A block sends each neighbor one message. A process sends one bundle to each other
   process that needs its cells, and none to itself. Each has one value for each chosen field of each
   needed cell, and no more.
7. **Listings.** The order of the connections, the ends that they're listed from and their marks change
   neither a fingerprint nor the values of a message or a bundle. So a message that's packed by one
   listing's plan, and unpacked by another's, fills every cell correctly.
8. **Memory.** Once it's made, a share's memory follows its own blocks and their neighbors, plus a few
   numbers at most for every other block. Making it takes only a few hundred bytes for each other
   connection.
9. **Panics.** I can prove that my own calls to plan, pack, unpack, exchange or use a share never panic.

## Other rules
- "One message for each neighboring pair" means one in each direction. A block that wraps onto itself
  sends itself one.
- A connection that's listed twice is refused as two sources, even if it's listed once from each end.
- Wrapping a flat grid's thin axis onto itself is refused, like any neighbor that's thinner than the
  border. A thin axis with no connection is fine, and a thin neighbor that an offset slides into an
  edge of the border fills just the layers that it has.
- A side may be folded onto itself if both directions of the connection are the same copy. If they
  overlap in any other way, they count as two sources.
- The depth and the number of fields are the same for every block, and are at least 1.
- An offset that leaves the neighbor out of the border's reach is refused.
- If a grid has several faults, the one that's reported is in its depth, its fields or its blocks, or
  else in the earliest connection that can't be added. A gap comes after all of those. It names the
  earliest unmarked connection that has one, and that connection's block before its neighbor.
- A share that's too large for its lists is refused for that only if it has no other fault.
- Before a share's first start, no block is ready, every process that sends to it is awaited, and a
  bundle is refused as being from another step.
- A step lasts until the next start, which may come before it has finished. After `finish`, its
  blocks are still ready and its bundles are still refused as repeats.
- Of the lists, `start` checks the number of blocks, their sizes, the number of bundles, their sizes
  and the scratch list, in that order. `receive` checks the values and then all of the share's blocks.
- Choosing every field is the same as making no choice, so one process may do each in the same step.
- An outbox suits every choice that has the same number of fields, and no other. That goes for its
  scratch list too.
