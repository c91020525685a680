// Searches for fragments that, when repeated or nested, make a parser or a matcher do
// disproportionate work, and returns short recipes for regression tests.

pub module

import ./parts/recipes

pub type Recipe<Token: Owned + Copy + Key> = recipes.Recipe<Token>
