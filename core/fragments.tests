type Symbol = u32 where it < 4
type Rule = List<Symbol> where 1 <= it.size <= 3
type SmallSize = Int where 1 <= it <= 5

test "skipping periods and doubling give what single steps do" (
  rules: [Rule; 4],
  size: SmallSize,
  steps: u8,
) {
  images = Images.of(rules.map(rule => rule.map(symbol => Id(symbol))), size)
  var expected = Digest.of([0], size)
  for done in 0..steps {
    expected = expected.replaced(images, proof_only(grown(images.rules, [0], done)))
  }

  expect advance(Digest.of([0], size), images, steps, each(0, 3, 100), proof_only([0])) == expected
}
