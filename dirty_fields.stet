// Tracks which parts of a nested record differ from what was last saved, and stays correct when
// editing continues while a save is in flight.

pub module

import ./src/paths
import ./src/problems
import ./src/shape

pub type FieldPath = paths.FieldPath
pub type Problem = problems.Problem
pub type Part<V: Owned> = shape.Part<V>
