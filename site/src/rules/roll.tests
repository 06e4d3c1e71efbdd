import ./helpers { handed_out, marks, parade_of, redrawn, show_for, upkeep_for }
import ./rhythm { Rhythm }

test "a card is marked with the edition in which it last changed" {
  var parade = parade_of(["Y//Y", ".Y//.Y"])
  expect marks(parade) == ["1 -", "2 -"] and upkeep_for(parade) is none
  parade = handed_out(parade)
  expect marks(parade) == ["1 Edition 1", "2 Edition 1"]
  expect not can_hand_out(parade, show_for(parade))

  parade = redrawn(parade, ["Y//Y", ".Y//..Y"])
  expect marks(parade) == ["1 Edition 1", "2 Draft"]
  parade = handed_out(parade)
  expect marks(parade) == ["1 Edition 1", "2 Edition 2"]

  // Nobody holds the first edition's card any more.
  expect marks(redrawn(parade, ["Y//Y", ".Y//.Y"])) == ["1 Edition 1", "2 Draft"]
}

test "the same moves from another start are another card" {
  parade = redrawn(handed_out(parade_of(["Y", ".Y"])), ["/Y", "/.Y"])
  expect marks(parade) == ["1 Draft"]
}

test "a card with a change more or fewer is another card" {
  parade = handed_out(parade_of(["Y", ".Y", ".Y"]))
  expect marks(redrawn(parade, ["Y", ".Y"])) == ["1 Draft"]
  expect marks(redrawn(parade, ["Y", ".Y", ".Y", ".Y"])) == ["1 Draft"]
}

test "the same signs in other beats are another card" {
  var parade = handed_out(parade_of(["Y", ".Y"]))
  before = card.moves(show_for(parade).changes[0], 0)
  parade.rhythm = Rhythm { pace: 2, march_gap: 2 }
  parade.formations[1].beats = 2
  expect card.moves(show_for(parade).changes[0], 0) == before
  expect marks(parade) == ["1 Draft"]
}

test "another march counts just if it shows on the card" {
  var parade = handed_out(parade_of(["Y", ".Y"]))
  parade.rhythm.march_gap = 8
  expect marks(parade) == ["1 Edition 1"]
  parade.rhythm.march_gap = 2
  expect marks(parade) == ["1 Draft"]
}

test "a withdrawn number is never given again" {
  var parade = redrawn(handed_out(parade_of(["Y//Y", "Y//Y"])), ["Y", "Y"])
  expect upkeep_for(parade) == Upkeep { reprints: [], withdrawn: [2] }
  parade = handed_out(redrawn(handed_out(parade), ["Y", ".Y"]))
  expect marks(redrawn(parade, ["Y//Y", ".Y//Y"])) == ["1 Edition 3", "3 Draft"]
}

test "nothing can be told or handed out until there are changes, and all are accepted" {
  var parade = handed_out(parade_of(["Y", ".Y"]))
  match each("late", "mismatched", "alone") {
    "late" => parade = redrawn(parade, ["Y", ".Y", "........Y"])
    "mismatched" => parade = redrawn(parade, ["Y", ".Y", "YY"])
    else => parade.remove(1)
  }

  expect marks(parade) == ["1 Draft"]
  expect upkeep_for(parade) is none and not can_hand_out(parade, show_for(parade))
}

test "with nobody left, every card is withdrawn, and there are none to hand out" {
  parade = redrawn(handed_out(parade_of(["Y", ".Y"])), ["", ""])
  expect upkeep_for(parade) == Upkeep { reprints: [], withdrawn: [1] }
  expect not can_hand_out(parade, show_for(parade))
}
