// Connections with an offset, which may leave part of a side with no source.

import halo { Connection, Grid, Plan }

const east = Connection { block: 0, side: [1, 0, 0], neighbor: 1, offset: [0, 0, 0] }
const step = Grid { blocks: [[8, 8, 8], [8, 7, 8]], connections: [east], depth: 2 }

test "an offset doesn't hide sides of different sizes" { expect Plan(step) fails _ }
