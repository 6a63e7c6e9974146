import ./helpers { mirror, piece, puzzle_of }

test "a puzzle reads back as it was spelled" (level: Level, seed: Int) {
  puzzle = level.deal(seed)
  expect read_puzzle(spell(level, puzzle)) == some((level, puzzle))
}

test "any run of punctuation may follow a link" (level: Level, seed: Int, picks: List<u8>) {
  marks = [".", ",", ";", ":", "!", "?", ")"]
  ending = picks.map(pick => marks[Int(pick) % marks.size]).join("")
  puzzle = level.deal(seed)
  expect read_puzzle(spell(level, puzzle) + ending) == some((level, puzzle))
}

test "no other character is ignored at a link's end, and none at all anywhere else" {
  link = "cat.fish-A2-up.turn-whole-clockwise"
  for code in 0..=255 {
    extra = "{Char(u8(code))}"
    for at in 0..=link.size {
      is_ignored = at == link.size and ".,;:!?)".contains(extra)
      expect (read_puzzle("{link[..at]}{extra}{link[at..]}") is not none) == is_ignored
    }
  }
}

test "the spelling stays the same, so that old links still open" {
  puzzle =
    puzzle_of([piece(:fish, "A2", :right), piece(:bee, "B4", :up)], [mirror, :swap(:top_bottom)])
  expect spell(:cat, puzzle) == "cat.fish-A2-right~bee-B4-up.flip-whole-left_right~swap-top_bottom"
}

test "a damaged or unfair link is refused" {
  expect read_puzzle("cat.fish-A2-up.turn-whole-clockwise") is not none
  for text in [
    "",
    "cat.fish-A2-up",
    "cat.fish-A2-up.",
    "dog.fish-A2-up.turn-whole-clockwise",
    "cat.fish-E2-up.turn-whole-clockwise",
    "cat.fish-é-up.turn-whole-clockwise",
    "cat.fish-A2-up.turn-left-clockwise",
    "cat.fish-A2-up.flip-right-left_right",
    "cat.fish-A2-up~bee-A2-up.turn-whole-clockwise",
    "cat.fish-A2-up~fish-D2-up.turn-whole-clockwise",
    "cat.fish-A2-up.turn-whole-clockwise" + "~turn-whole-clockwise".repeat(8),
  ] {
    expect read_puzzle(text) is none
  }
}
