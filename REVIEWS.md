# Reviews

## 2027-01-08, at 9c25224

No wrong value, lost data or panic was found. One speed target is missed.

### Tried
All of it ran in optimized builds of a caller that added the package.
- 10,000 random grids against a separate model, with turns, offsets, folds, partial marks, depths to 5
  and up to 9 fields. The values were F64, F32, `[u8; 3]`, `Int?` and a record with padding. The 7,789
  valid grids each ran an exchange, and a step with a random choice on 1 to 4 processes that each
  listed the grid in its own way. The others were refused over the right connection, cell or gap.
- The lowest and highest `Int` as a choice, step, sender and offset. Also repeated bundles, an empty
  grid, a share with no blocks, blocks near the size limit, and three million steps on one share.
- Planning 40,000 neighbors bunched in one corner of a face, which took about a second at worst.
- test/full_size.sh and slow/no_avx512.sh, which pass.

### Bugs
1. **With many small blocks, a step of one field in five takes more than half a whole step's time.**
   - Input: `Lattice { widths: [w, w, w], wraps: [true; 3] }.grid(1, 5)` with F64 values and the
     blocks below. Time process 0's `start` and `receive`s with `Choice { first: 4, count: 1 }`, and
     with no choice.
   - Right answer: "well under half" (TICKET.md), or "about a third" (README.md, Speed), for a large
     step. These whole steps copy 10 to 34 million values.
   - What it did, on four cores. Each range covers three runs, and each run compares the medians of 100
     steps of each kind, taken in turns of ten.

     | Blocks | Processes | One field's share of a whole step's time |
     |-|-:|-:|
     | 16³ blocks of 8³ | 1 | 59% to 63% |
     | 24³ blocks of 8³ | 1 | 57% to 67% |
     | 32³ blocks of 8³ | 8, an octant each | 54% to 71% |
     | 24³ blocks of 4³ | 1 | 69% to 74% |
     | For comparison, the ticket's case 6 | 8, an octant each | 30% to 33% |

### Gaps for the owner to decide
The first three give a wrong border with no error, and `ready` lists the block. They use the ticket's
ring. All but the third are named in README.md or NOTES.md, and look deliberate.
1. **A transport that drops `first_field` can fill the wrong field.** Process 1 chooses field 1, and
   process 0 field 0. If the label is rebuilt from four numbers, the bundle is taken, and field 0 of
   block 0's cell [-1, 0, 0] holds 113, where its neighbor has 13. With all five it's refused. Should
   a label have to give `first_field`?
2. **A bundle from an earlier run, or for a second set of blocks, passes for the right one.** After
   new shares start step 7, the old run's bundle for step 7 is taken, and the real one is then refused
   as a repeat. Likewise, a share and its copy can each start step 9, and the copy takes a bundle that
   was meant for the original. A restart from a checkpoint would repeat step numbers in this way.
   Should a caller be able to put a run's number in the fingerprint?
3. **`receive` takes other blocks than `start` was given,** as when a solver swaps two sets in the
   middle of a step. `finish` succeeds, but each set has only part of its border. In the set given to
   `receive`, block 0's cell [4, 0, 0] still holds 0, and not 11. README.md now warns of this.
4. **Making a share takes memory for the whole grid, in every process.** Take a wrapped box of 64³
   blocks of 16³, with a depth of 2 and 5 fields, on 4,096 processes. One share took 9 s and 7 GB to
   make, though its 64 blocks hold 20 MB of F64s. A few such processes would fill one machine. Is that
   size meant to work?
