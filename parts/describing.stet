// Writes recipes and findings for people to read, and to paste into regression tests.

import ./growth { Growth }
import ./measuring { Measurement }
import ./recipes { Recipe }
import ./reports { CappedRecipe, Finding }

// Writes bytes as a Stet literal: a string if they're plain ASCII, and otherwise a list of numbers.
pub fn quote(bytes: [u8]) -> Text {
  var quoted = "\""
  for byte in bytes {
    match byte {
      '"' | '\\' | '{' => quoted.add("\\{Char(byte)}")
      '\n' => quoted.add(`\n`)
      '\r' => quoted.add(`\r`)
      '\t' => quoted.add(`\t`)
      ' '..='~' => quoted.push(byte)
      else => return "[{bytes.map(each => "{Int(each)}").join(", ")}]"
    }
  }

  quoted + "\""
}

pub fn recipe_text<Token: Owned + Copy + Key>(
  recipe: Recipe<Token>,
  show: fn([Token]) -> Text,
) -> Text {
  var fields = List<Text>()
  if not recipe.prefix.is_empty() { fields.push("prefix: {show(recipe.prefix)}") }
  fields.push("opener: {show(recipe.opener)}")
  if not recipe.middle.is_empty() { fields.push("middle: {show(recipe.middle)}") }
  if not recipe.closer.is_empty() { fields.push("closer: {show(recipe.closer)}") }
  if not recipe.ending.is_empty() { fields.push("ending: {show(recipe.ending)}") }
  if recipe.opener_number_at is some(at) { fields.push("opener_number_at: {at}") }
  if recipe.closer_number_at is some(at) { fields.push("closer_number_at: {at}") }
  if recipe.is_numbered() { fields.push("digits: {show(recipe.digits)}") }
  if recipe.width is some(width) { fields.push("width: {width}") }
  "Recipe \{ {fields.join(", ")} }"
}

pub fn finding_text<Token: Owned + Copy + Key>(
  finding: Finding<Token>,
  show: fn([Token]) -> Text,
) -> Text {
  var lines: List<Text> = [recipe_text(finding.recipe, show)]
  for recipe in finding.alike { lines.push("or {recipe_text(recipe, show)}") }
  lines.push("  {finding.metric.name} {growth_text(finding.growth)}")
  lines.push(table_text(finding.measurements, finding.largest_within_budget))
  lines.join("\n")
}

pub fn capped_text<Token: Owned + Copy + Key>(
  entry: CappedRecipe<Token>,
  show: fn([Token]) -> Text,
) -> Text {
  runs = table_text(entry.measurements, entry.largest_within_budget)
  "{recipe_text(entry.recipe, show)}\n  hit the cap and wasn't blamed\n{runs}"
}

fn table_text(runs: [Measurement], largest_within_budget: Measurement?) -> Text {
  var lines: List<Text> = [row(["repeats", "length", "work", "depth"])]
  for run in runs {
    note = if run == largest_within_budget { "  largest within budget" } else { "" }
    lines.push(row(cells(run)) + note)
  }

  lines.join("\n")
}

fn growth_text(growth: Growth) -> Text {
  match growth {
    :about(degree) => "grows like length^{degree.to_fixed(1)}"
    :at_least(degree) => "grows at least like length^{degree.to_fixed(1)}"
    :unknown => "hits the cap with a single repeat"
  }
}

fn cells(run: Measurement) -> List<Text> {
  bound = if run.is_lower_bound { ">= " } else { "" }
  [
    run.repeats.with_commas(),
    run.length.with_commas(),
    "{bound}{run.work.with_commas()}",
    "{bound}{run.depth.with_commas()}",
  ]
}

fn row(cells: [Text]) -> Text { cells.map(cell => " " + cell.pad_start(12)).join("") }
