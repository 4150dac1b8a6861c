// Morphs one icon into another, and carries on from the visible shape if it's redirected midway.

pub module

import ./engine/shapes

pub type Point = shapes.Point
pub type Ring = shapes.Ring
pub type Piece = shapes.Piece
pub type Icon = shapes.Icon
pub type Problem = shapes.Problem

// Makes an outline or a hole from (x, y) pairs.
pub fn ring(coordinates: [(F64, F64)]) -> Ring { shapes.ring(coordinates) }
