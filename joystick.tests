test "the stick's nine directions" {
  sticks = [down | left, down, down | right, left, 0, right, up | left, up, up | right]
  for index, stick in sticks {
    expect direction(stick) == Direction.all[index]
    expect direction(stick | buttons) == Direction.all[index]
  }
}

test "opposite switches cancel out" {
  expect direction(left | right) == :neutral
  expect direction(up | down | left) == :back
  expect direction(left | right | down) == :down
}

test "a mirror swaps back and forward, and nothing else" {
  input = u8(each(0..256))
  (seen, mirrored) = (direction(input), direction(mirror(input)))
  expect mirrored.is_back == seen.is_forward and mirrored.is_forward == seen.is_back
  expect mirrored.is_down == seen.is_down
  expect mirror(input) & buttons == input & buttons
  expect mirror(mirror(input)) == input
}
