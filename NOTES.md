# Notes

## Open questions
None.

## Rules that must always hold
1. After an exchange, every connected border cell holds exactly the bits of the interior cell that it
   mirrors, in every field, however the neighbor is turned and whichever method copied it.
2. My interior cells are never overwritten, and nor is a border cell that I didn't connect.
3. Unless I mark a connection as partial, either both of the sides that it joins are wholly filled,
   or I'm told when I plan. If I gave no offset, I'm told if their sizes differ, marked or not.
4. If a border cell would have two sources, I'm told when I plan.
5. A block sends each neighbor one message, which holds only the values that the neighbor needs.
6. A call that refuses my data has changed none of it.
7. If two plans differ only in the order of the connections, or in the ends that they're listed from,
   a message packed by one and unpacked by the other fills every cell correctly.

## Other rules
- "One message for each neighboring pair" means one in each direction. A block that wraps onto itself
  sends itself one.
- Edges and corners aren't worked out from the faces. One is filled only if a connection reaches it.
- A connection that's listed twice is refused as two sources, even if it's listed once from each end.
- A neighbor that's thinner than the border is refused, and so is wrapping a flat grid's thin axis onto
  itself. A thin axis with no connection is fine, and a thin neighbor that an offset slides into an
  edge of the border fills just the layers that it has.
- A side may be folded onto itself if both directions of the connection are the same copy. If they
  overlap in any other way, they count as two sources.
- The depth and the number of fields are the same for every block, and are at least 1.
- An offset that leaves the neighbor out of the border's reach is refused.
- If a grid has several faults, the one that's reported is in its depth, its fields or its blocks, or
  else in the earliest connection that can't be added. A gap comes after all of those. It names the
  earliest unmarked connection that has one, and that connection's block before its neighbor.
