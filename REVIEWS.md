# Reviews

## 2027-01-08, at 9c25224

No wrong value, lost data or panic was found. One speed target is missed.

### Tried
All of it ran in optimized builds of a caller that added the package.
- 10,000 random grids against a separate model, with turns, offsets, folds, partial marks, depths to 5
  and up to 9 fields. The values were F64, F32, `[u8; 3]`, `Int?` and a record with padding. The 7,789
  valid grids each ran an exchange, and a step with a random choice on 1 to 4 processes that each
  listed the grid in its own way. The others were refused over the right connection, cell or gap.
- The lowest and highest `Int` as a choice, step, sender and offset. Also repeated bundles, an empty
  grid, a share with no blocks, blocks near the size limit, and three million steps on one share.
- Planning 40,000 neighbors bunched in one corner of a face, which took about a second at worst.
- test/full_size.sh and slow/no_avx512.sh, which pass.

### Bugs
1. **With many small blocks, a step of one field in five takes more than half a whole step's time.**
   - Input: `Lattice { widths: [w, w, w], wraps: [true; 3] }.grid(1, 5)` with F64 values and the
     blocks below. Time process 0's `start` and `receive`s with `Choice { first: 4, count: 1 }`, and
     with no choice.
   - Right answer: "well under half" (TICKET.md), or "about a third" (README.md, Speed), for a large
     step. These whole steps copy 10 to 34 million values.
   - What it did, on four cores. Each range covers three runs, and each run compares the medians of 100
     steps of each kind, taken in turns of ten.

     | Blocks | Processes | One field's share of a whole step's time |
     |-|-:|-:|
     | 16³ blocks of 8³ | 1 | 59% to 63% |
     | 24³ blocks of 8³ | 1 | 57% to 67% |
     | 32³ blocks of 8³ | 8, an octant each | 54% to 71% |
     | 24³ blocks of 4³ | 1 | 69% to 74% |
     | For comparison, the ticket's case 6 | 8, an octant each | 30% to 33% |

### Gaps for the owner to decide
The first three give a wrong border with no error, and `ready` lists the block. They use the ticket's
ring. All but the third are named in README.md or NOTES.md, and look deliberate.
1. **A transport that drops `first_field` can fill the wrong field.** Process 1 chooses field 1, and
   process 0 field 0. If the label is rebuilt from four numbers, the bundle is taken, and field 0 of
   block 0's cell [-1, 0, 0] holds 113, where its neighbor has 13. With all five it's refused. Should
   a label have to give `first_field`?
2. **A bundle from an earlier run, or for a second set of blocks, passes for the right one.** After
   new shares start step 7, the old run's bundle for step 7 is taken, and the real one is then refused
   as a repeat. Likewise, a share and its copy can each start step 9, and the copy takes a bundle that
   was meant for the original. A restart from a checkpoint would repeat step numbers in this way.
   Should a caller be able to put a run's number in the fingerprint?
3. **`receive` takes other blocks than `start` was given,** as when a solver swaps two sets in the
   middle of a step. `finish` succeeds, but each set has only part of its border. In the set given to
   `receive`, block 0's cell [4, 0, 0] still holds 0, and not 11. README.md now warns of this.
4. **Making a share takes memory for the whole grid, in every process.** Take a wrapped box of 64³
   blocks of 16³, with a depth of 2 and 5 fields, on 4,096 processes. One share took 9 s and 7 GB to
   make, though its 64 blocks hold 20 MB of F64s. A few such processes would fill one machine. Is that
   size meant to work?

## 2027-01-08, second review, at 8f7870b

No new bug was found. The code hasn't changed, so the bug and the gaps above still stand.

### Tried
This review looked where the first didn't, in optimized builds of a caller that added the package.
- 1,850 random lattices with turned blocks, walls and flat axes, at depths to 12. Each ran an
  exchange, single messages in a random order, and a step with a choice, and every value was judged by
  its place in the uncut box. The values were Bool, u16, i128, two variants, an empty record and
  `[F64; 19]`. Values of 128 KB also build and run.
- Three blocks of more than 2³² values each, a depth of 129, and 3,001 fields.
- 20 runs of 12 steps on 2 to 7 processes that act at the same time, with a new choice in each step.
  Bundles came early, late, twice and to the wrong process, and each block was computed on as soon as
  it was ready. All ended as whole-grid exchanges did.
- README.md's four samples, a caller's release, and a plan and a share as constants.
- Times as the depth, fields, turns, block shape and owners change. With one process, a share's step
  kept up with `exchange` in all 30 grids.
- Planning up to 640,000 neighbors of one block. If they're bunched or are long slabs, the time grows
  with the square of their number: 160,000 in one corner took 67 s, and 80,000 slabs took 13 s. That
  isn't counted as a bug, since those faces had 10¹² and 6 × 10⁹ cells. Spread evenly, 640,000 took 3 s.

### Gaps for the owner to decide
Neither gives a wrong value.
1. **A caller can't prove that its own call of `exchange` never panics,** though README.md lists that
   as proved, and says only that a caller's claim may take a few minutes. In a project that added the
   package, put `claim never panics` on a function whose body is just
   `plan.exchange(edit blocks, edit buffers)`, for F64. After 7.5 minutes, `stet prove` says "it may
   panic", and points into message.stet and walk.stet. `--thorough` and `stet prove deps` don't help.
   Wrappers of `Plan(grid)` and `unpack` fail a plain `stet prove` too, and one of `pack` passes. The
   `exchange` wrapper is proved in 6 s inside this project, so the toolchain may be at fault. A caller's
   claim that a failed exchange changes no block is proved. Should callers be able to claim both?
2. **With one large block in each process, `receive` uses one core.** The ticket on shares said that
   "a large step should use all the cores", and README.md says that `receive` spreads its blocks. Take
   a wrapped box of 3³ blocks of 256³, with a depth of 3 and 5 F64 fields, on 27 processes. Process 0's
   26 `receive`s take 25 ms on four cores, and 25 ms on one, while `start` drops from 26 ms to 11 ms.
   Likewise, `exchange` on one wrapped block of 320³ takes 79 ms, and one core's `pack` and `unpack`
   take 80 ms. Should one block's border be spread over the cores?
