// Of this many households, so many said yes to each question. The rest said partly.
fn heard(interviews: Size, enough: Size, fair: Size) -> Tally {
  Tally {
    interviews,
    enough: Counts { yes: enough, partly: interviews - enough },
    fair: Counts { yes: fair, partly: interviews - fair },
  }
}

test "no amount of praise to distributors makes a village satisfied" {
  few = each(0..5)
  found = compare(heard(500, 500, 500), heard(few, few, few))
  expect found.finding is :visit_needed and found.gap is none
}

test "a gap takes five interviews of each kind" {
  expect compare(heard(4, 4, 4), heard(50, 0, 0)).gap is none
  expect compare(heard(50, 50, 50), heard(4, 0, 0)).gap is none
  expect compare(heard(5, 5, 4), heard(5, 1, 5)).gap == Gap { enough: 80, fair: -20 }
}

test "percentages are rounded to the nearest, and the gap is their difference" {
  expect heard(6, 4, 1).percent_yes(:enough) == 67 and heard(6, 4, 1).percent_yes(:fair) == 17
  expect heard(8, 1, 0).percent_yes(:enough) == 13
  expect compare(heard(6, 4, 6), heard(6, 2, 6)).gap == Gap { enough: 34, fair: 0 }
}

test "25 points on either question suggests politeness, and one household in five doesn't" {
  expect compare(heard(8, 8, 8), heard(8, 6, 8)).finding is :polite
  expect compare(heard(8, 8, 8), heard(8, 8, 6)).finding is :polite
  expect compare(heard(25, 25, 25), heard(25, 19, 25)).finding is :unsatisfied
  expect compare(heard(5, 5, 5), heard(5, 4, 4)).finding is :satisfied
}

test "a village is satisfied if four in five tell independent listeners yes to both" {
  expect compare(Tally {}, heard(5, 4, 4)).finding is :satisfied
  expect compare(Tally {}, heard(5, 5, 3)).finding is :unsatisfied
  expect compare(Tally {}, heard(9, 7, 9)).finding is :unsatisfied
}

test "a village that complains to distributors isn't shown as satisfied" {
  expect compare(heard(8, 8, 6), heard(5, 5, 5)).finding is :conflicting
  expect compare(heard(8, 0, 0), heard(5, 3, 3)).finding is :unsatisfied
}
