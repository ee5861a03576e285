// Exchanges the borders of the blocks of a three-dimensional grid.

pub module

import ./core/layout
import ./core/orientation
import ./core/region

pub type Axis = orientation.Axis

pub type Cell = region.Cell
pub type Direction = orientation.Direction
pub type Layout = layout.Layout
pub type Orientation = orientation.Orientation
pub type Region = region.Region
