import ./fixture { code, small_study }

test "a passage that's in two piles goes with the first, and an empty pile makes no code" {
  var study = small_study()
  rent = code(study, "Rent")
  both = study.passages_with(rent)
  piles = [
    Pile { name: " Cost ", passages: both[..1] },
    Pile { name: "Unused" },
    Pile { name: "Landlords", passages: both },
  ]
  made = split(edit study, rent, piles, false)
  expect made == [code(study, "Cost"), none, code(study, "Landlords")]
  expect study.codebook.path(code(study, "Cost")) == "Money › Cost"
  expect study.passages_with(code(study, "Cost")) == both[..1]
  expect study.passages_with(code(study, "Landlords")) == both[1..]
}

// The dialog panics if a split fails after `problem` has passed it.
test "a split is refused beforehand just when it would fail" {
  names = [
    "",
    "\u{a0}",
    "rent ",
    "Café",
    " CAFE\u{301}\u{a0}",
    "\u{feff}café",
    "Cost",
    "Co\u{ad}st",
    "\u{200b}",
  ]
  before = small_study()
  rent = code(before, "Rent")
  both = before.passages_with(rent)
  for first in names {
    for second in names {
      piles = [
        Pile { name: first, passages: both[..1] },
        Pile {},
        Pile { name: second, passages: both[1..] },
      ]
      var study = copy before
      if problem(before.codebook, piles) is none {
        expect split(edit study, rent, piles, true).count(id => id is not none) == 2
      } else {
        expect split(edit study, rent, piles, true) fails :blank | :taken
      }
    }
  }
}
