import ./reports { finding_with }

test "work comes first, then the steepest to the nearest half degree, and then the costliest" {
  ranked: List<Finding<u8>> = [
    finding_with(:work, 4.0, 20),
    finding_with(:work, 9.0, 10),
    finding_with(:work, 1.8, 40),
    finding_with(:work, 2.2, 30),
    finding_with(:work, 1.7, 50),
    finding_with(:depth, 4.0, 60),
  ]

  var findings = ranked.reversed()
  rank(edit findings)
  expect findings == ranked
}
