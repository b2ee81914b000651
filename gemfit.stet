// Finds a convex stone's farthest corner in any direction, tests whether a gem fits in a crystal,
// and plans the largest that does, down to the corners for the saw.

pub module

import ./choice
import ./cutting
import ./geometry/gap
import ./geometry/space
import ./geometry/surface
import ./plan
import ./room
import ./shape

pub type Height = space.Height

pub type Component = space.Component

pub const max_coordinate = space.max_coordinate

pub type Coordinate = space.Coordinate
pub type Point = space.Point
pub type Direction = space.Direction
pub type Distance = space.Distance

pub type Shape = shape.Shape
pub type ShapeError = shape.ShapeError
pub type Face = surface.Face

pub type Room = room.Room
pub type Verdict = room.Verdict
pub type Block = room.Block

pub const full_size = gap.full_size
pub const max_size = gap.max_size

pub type GemSize = gap.GemSize
pub type Allowance = gap.Allowance
pub type Gap = gap.Gap
pub type Clearance = room.Clearance

pub type Plan = plan.Plan
pub type PlanError = plan.PlanError
pub type Choice = choice.Choice
pub type ChoiceError = choice.ChoiceError
pub type CuttingList = cutting.CuttingList
