import ./fixtures {
  divided, foliage, leaves, lobed, names, needles, oak, pine, plain, sassafras, trees,
}

test "a species with one known state follows one answer" {
  expect names(remaining(trees, [answer([], foliage, [needles], :a)])) == ["Pine"]
  expect names(remaining(trees, [answer([], foliage, [needles], :b)]))
    == ["Oak", "Beech", "Sassafras"]
}

test "variable and unknown species follow both answers" {
  expect names(remaining(trees, [answer([], leaves, [lobed], :a)])) == ["Pine", "Oak", "Sassafras"]
  expect names(remaining(trees, [answer([], leaves, [lobed], :b)]))
    == ["Pine", "Beech", "Sassafras"]
}

test "a variable species doesn't follow an answer that has none of its states" {
  expect names(remaining(trees, [answer([], leaves, [divided], :a)])) == ["Pine"]
}

test "a second question about a trait is only about the states that are left" {
  not_lobed = answer([], leaves, [lobed], :b)
  not_plain = answer([not_lobed], leaves, [plain], :b)
  expect not_plain.states == [divided]
  expect names(remaining(trees, [not_lobed, not_plain])) == ["Pine"]
}

test "nothing follows an answer that contradicts an earlier one" {
  not_lobed = answer([], leaves, [lobed], :b)
  expect remaining(trees, [not_lobed, answer([not_lobed], leaves, [lobed], :a)]).is_empty()
}

test "a species' traffic is shared among the states that it could show" {
  trail = [answer([], leaves, [lobed], :a)]
  expect traffic(oak, trail) == 27.0
  expect traffic(sassafras, trail) == 0.5
  expect traffic(pine, trail) == 3.0
}
