// Exchanges the borders of the blocks of a three-dimensional grid.
//
// Describe the blocks and their connections in a `Grid`, and make a `Plan` of it once. Before each
// step of the simulation, call the plan's `exchange`. If the blocks are in different processes,
// have each make its `Share` instead, and carry the bundles that it packs. To carry single
// messages, call `pack` and `unpack` on each of a plan's `messages`.

pub module

import ./core/bundle
import ./core/choice
import ./core/grid
import ./core/lattice
import ./core/layout
import ./core/message
import ./core/orientation
import ./core/owners
import ./core/plan
import ./core/region
import ./core/share
import ./core/step
import ./core/walk

// Describing a grid.
pub type Grid = grid.Grid
pub type Connection = grid.Connection
pub type Lattice = lattice.Lattice
pub type Orientation = orientation.Orientation
pub type Direction = orientation.Direction
pub type Axis = orientation.Axis

// Planning and exchanging.
pub type Plan = plan.Plan
pub type PlanError = grid.PlanError
pub type Message = message.Message
pub type Part = message.Part
pub type Method = walk.Method
pub type SizeError = message.SizeError

// Sharing a grid among processes.
pub type Share = share.Share
pub type ShareError = owners.ShareError
pub type Choice = choice.Choice
pub type Bundle = bundle.Bundle
pub type Outbox<T: Plain> = share.Outbox<T>
pub type Label = step.Label
pub type StepError = step.StepError

// Finding a block's values.
pub type Layout = layout.Layout
pub type Region = region.Region
pub type Cell = region.Cell
