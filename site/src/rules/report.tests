import ./our_pictures { blank_picture, pictures }
import ./run { play }

test "the status counts the cups that are still to be placed" {
  first = pictures[0]
  expect status(first, Run(first.solution[..3])) == "Stand a cup in each dashed outline: 1 to go."
}

test "the verdict names the highest cup that's wrong" {
  first = pictures[0]
  expect status(first, play(first.solution[..1], 20))
    == "Not quite: 1 of 2 right. A pink cup is missing from its place."
  fizz = pictures[6]
  var no_soda = copy fizz.solution
  no_soda[2].has_soda = false
  expect status(fizz, play(no_soda, 20))
    == "Not quite: 2 of 4 right. A cup that should be blue-green is purple."
  expect status(blank_picture, play([], 20)) == "What a lovely mess."
}

expect describe_picture(pictures[6])
  == "A child's picture of cups. From the top: pink, blue-green, pink, blue-green"
