const first_puzzle = GameId { id: none, level: :meadow, number: 161 }
const fresh = Phase { game: Flat(first_puzzle), is_played: false }
const played = Phase { ..fresh, is_played: true }

test "a mark can be changed or rubbed out, and leaves the others alone" {
  var marks = Marks()
  marks.set(fresh, "Holly", :spots, :spotted)
  marks.set(fresh, "Bram", :spots, :plain)
  marks.set(fresh, "Holly", :spots, :plain)
  marks.set(played, "Bram", :spots, none)
  expect marks.get(played, "Holly", :spots) == :plain and marks.get(played, "Bram", :spots) is none
  expect marks.get(
    Phase { ..played, game: Flat(GameId { ..first_puzzle, id: 7 }) },
    "Holly",
    :spots,
  ) is none
}

test "a lost game's marks don't come back when its puzzle is played again" {
  var marks = Marks()
  marks.set(fresh, "Holly", :spots, :plain)
  marks.carry_past_first_move(first_puzzle)
  expect marks.get(played, "Holly", :spots) == :plain and marks.get(fresh, "Holly", :spots) is none
  marks.carry_past_first_move(first_puzzle)
  expect marks.get(played, "Holly", :spots) is none
}
