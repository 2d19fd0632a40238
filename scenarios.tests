test "a name that's in use is refused, and its scenario is left alone" {
  var runner = Runner<Int>.new()
  runner.join("timer", 1)
  expect runner.join("timer", 2) fails NameTaken { name: "timer" }
  expect runner.state("timer") == 1 and runner.names() == ["timer"]
}

expect "{NameTaken { name: "timer" }}" == `a scenario called "timer" is already running`

test "leaving keeps the others in order, and frees the name" {
  var runner = Runner<Int>.new()
  for number, name in ["a", "b", "c"] { runner.join(name, number) }
  expect runner.leave("a")
  expect runner.names() == ["b", "c"] and runner.state("a") is none
  expect not runner.leave("a")

  runner.join("a", 9)
  expect runner.names() == ["b", "c", "a"] and runner.state("a") == 9
}
