import ./helpers { depth, dig }

test "a depth keeps its unit, and is compared exactly across units" {
  expect ["1.50m", "30 cm", "4ft", "18in", "0m"].map(text => "{depth(text)}")
    == ["1.5 m", "30 cm", "4 ft", "18 in", "0 m"]
  expect depth("1ft").reach() == depth("12in").reach()
  expect depth("1ft").reach() == depth("30.48cm").reach()
  expect depth("3.281ft").reach() > depth("1m").reach()
  expect depth("3.28ft").reach() < depth("1m").reach()
}

test "a depth is never guessed or rounded" {
  expect Depth.read(each("", "2", "m", "-1m", "2mm", "1,5m", "1.0004m", "99999999999999999999m"))
    is none
}

test "a depth reads back as it was" (any_depth: Depth) {
  expect Depth.read("{any_depth}") == any_depth
}

test "trimming leaves the shared plots, to the lesser depth" {
  var shared_ground = dig("A B", "2m")
  shared_ground.trim_to(dig("B C", "3ft"))
  expect shared_ground == dig("B", "3ft")
}
