// Searches for fragments that, when repeated or nested, make a parser or a matcher do
// disproportionate work, and returns short recipes for regression tests.

pub module

import ./parts/costs
import ./parts/growth
import ./parts/recipes
import ./parts/series

pub type Limit = costs.Limit

pub type Recipe<Token: Owned + Copy + Key> = recipes.Recipe<Token>
pub type Cap = costs.Cap
pub type Cost = costs.Cost
pub type Meter = costs.Meter
pub type CapReached = costs.CapReached
pub type Measurement = series.Measurement
pub type Metric = growth.Metric
pub type Growth = growth.Growth
