// The copies at one end of a message.

import ./kernels
import ./pairing { Pairing }
import ./walk { Walk }

// One walk for each of a message's parts, in a block of this many values.
pub type Route { pub readonly block_values: Size, pub readonly walks: List<Walk> }

// Lets messages of the same shape share a route. Most grids have few shapes, so their routes take
// little memory and stay in the cache.
pub data Routes { known: Map<List<Pairing>, Frozen<Route>> = Map() }

pub fn Routes.get(edit self, pairings: List<Pairing>) -> Frozen<Route> {
  require pairings.size > 0

  @known.get_or_insert_by(pairings, () => {
    block_values = pairings[0].fields * pairings[0].field_step
    Frozen.of(Route { block_values, walks: pairings.map(pairing => Walk(pairing)) })
  })
}

pub fn Route.pack<T: Plain>(self, block: [T], edit buffer: [T]) {
  @each_part((walk, start, end) => kernels.pack(walk, block, edit buffer[start..end]))
}

pub fn Route.unpack<T: Plain>(self, buffer: [T], edit block: [T]) {
  @each_part((walk, start, end) => kernels.unpack(walk, buffer[start..end], edit block))
}

// Visits each part's walk, and where its values start and end in the message.
inline fn Route.each_part(self, visit: fn(Walk, Size, Size)) {
  var start: Size = 0
  for walk in @walks {
    end: Size = start + walk.fields * walk.cell_count
    visit(walk, start, end)
    start = end
  }
}
