// Plans how interchangeable units, such as tires, pumps or filters, rotate through positions that
// wear them at different rates.

pub module

import ./inputs

pub type Request = inputs.Request
pub type Unit = inputs.Unit
pub type Position = inputs.Position
pub type Fit = inputs.Fit
pub type Interval = inputs.Interval
pub type Wear = inputs.Wear
pub type Count = inputs.Count
pub type Positive = inputs.Positive
pub type Problem = inputs.Problem
