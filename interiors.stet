// Reconstructs a grid from totals that were measured along straight rays.

pub module

import ./src/grid as grids
import ./src/problem

pub type Grid = grids.Grid
pub type Point = grids.Point
pub type Problem = problem.Problem
