// How a report tells faults apart, and how it shortens and groups their recipes.

import costly { Cost, Options, Recipe }
import /helpers { quick, recipes_in, recipes_of }
import /routines

test "one fault doesn't hide a milder one, and the steeper comes first" {
  report = costly.search<u8>(["aa b", "!"], (input, cap) => {
    work = routines.nested_plus(input, cap).work + routines.trailing_spaces(input, cap).work
    Cost { work: min(work, cap.work) }
  }, quick)

  expect recipes_in(report).map(recipe => recipe.opener) == ["a", " "]
}

test "one fault doesn't hide another that repeats the same token before another ending" {
  report = costly.search<u8>(["a", "!?"], (input, cap) => {
    rate = if input.ends_with("!") { 2 } else if input.ends_with("?") { 1 } else { 0 }
    Cost { work: min(input.size + rate * routines.longest_run(input, "a").pow(2), cap.work) }
  }, quick)

  expect recipes_in(report)
    == [Recipe<u8> { opener: "a", ending: "!" }, Recipe<u8> { opener: "a", ending: "?" }]
}

test "a recipe that's both slow and deep is reported once, and doesn't hide one that's only deep" {
  report = costly.search<u8>(["f[1]"], (input, cap) => {
    run = routines.longest_run(input, "[")
    cost = routines.recursive(input, cap)
    Cost { ..cost, work: min(cost.work + run * run, cap.work) }
  }, quick)

  // Either letter keeps the brackets from forming a run.
  expect report.findings.map(finding => finding.metric) == [:work, :depth, :depth]
  expect recipes_in(report).map(recipe => recipe.opener.sorted()).sorted() == ["1[", "[", "[f"]
}

test "recipes that measure the same share a finding" {
  report = costly.search<u8>(
    ["(1)", "[1]"],
    (input, cap) => routines.recursive(input.replace("(", "["), cap),
    quick,
  )
  expect report.findings.size == 1
  found = report.findings[0]
  expect recipes_of(found).map(recipe => recipe.opener).sorted() == ["(", "["]
}

test "a recipe is only shortened while it stays half as costly" {
  (rate, expected) =
    each((19, Recipe<u8> { opener: "a" }), (21, Recipe<u8> { opener: "a", ending: "!" }))
  report = costly.search<u8>(
    ["a!"],
    (input, _) => {
      squared = routines.longest_run(input, "a").pow(2)
      Cost { work: input.size + squared * if input.has('!') { rate } else { 10 } }
    },
    Options { max_length: 128 },
  )

  expect report.findings[0].recipe == expected
}
