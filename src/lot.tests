// These answers come from sha256sum and sort, and not from this program.
test "a known seed gives a known order" {
  expect ticket("4 1 6 6 2 5", 3)
    == "574a4c9ed4deba4e434b7dfe4832cea9113d4a7cca86b5804628f4430ef83773"
  expect draw("4 1 6 6 2 5", [1, 2, 3, 4, 5, 10]) == [3, 2, 10, 5, 4, 1]
}

test "filing early or late makes no difference" (seed: Text, candidates: List<Int>) {
  expect draw(seed, candidates.reversed()) == draw(seed, candidates)
  expect draw(seed, candidates.sorted()) == draw(seed, candidates)
}

test "another candidate's filing doesn't reorder the rest" (
  seed: Text,
  others: List<Int>,
  new: Int,
) {
  rest = others.filter(id => id != new)
  expect draw(seed, rest + [new]).filter(id => id != new) == draw(seed, rest)
}

// Each of the six orders is expected 1,000 times, with a standard deviation of 29.
test "every order is about as likely" {
  var counts = Map<List<Int>, Int>()
  for seed in 0..6000 { counts.increment(draw("{seed}", [1, 2, 3])) }
  expect counts.size == 6 and counts.all((_, count) => 900 <= count <= 1100)
}

expect is_seed(each("0", "4 1 6 6 2 5", "x".repeat(200)))
expect not is_seed(each("", " 41", "41 ", "4\n1", "４１", "x".repeat(201)))
