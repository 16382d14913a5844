import ./album { pages }
import ./run { play }

test "the status counts the cups that are still to be placed" {
  first = pages[0]
  expect status(first, Run(first.solution[..3])) == "Stand a cup in each dashed outline: 1 to go."
}

test "the verdict names the highest cup that's wrong" {
  first = pages[0]
  expect status(first, play(first.solution[..1], 20))
    == "Not quite: 1 of 2 right. A pink cup is missing from its place."
  fizz = pages[6]
  var no_soda = copy fizz.solution
  no_soda[2].has_soda = false
  expect status(fizz, play(no_soda, 20))
    == "Not quite: 2 of 4 right. A cup that should be blue-green is purple."
  expect status(pages[pages.size - 1], play([], 20)) == "What a lovely mess."
}

expect describe_picture(pages[6])
  == "A child's picture of cups. From the top: pink, blue-green, pink, blue-green"
