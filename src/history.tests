const names: List<Text> = ["", "a", "b", "c", "d"]

fn launch(command: Str, cpu: u16, memory: u16 = 1) -> Process {
  Process {
    exit: 1,
    duration: 1,
    cpu,
    memory,
    command: names.find(command) else panic("it's listed"),
  }
}

fn shares(launched: [Process], resource: Resource) -> Text {
  largest_commands(launched, resource, names)
    .map(share => "{share.name} {share.percent}")
    .join(", ")
}

test "commands are measured by the resource that the account is named for" {
  launched = [launch("a", 70, 10), launch("b", 20, 80), launch("c", 5, 5), launch("c", 5, 5)]
  expect shares(launched, :cpu) == "a 70, b 20, c 10"
  expect shares(launched, :memory) == "b 80, a 10, c 10"
  expect shares(launched, :processes) == "c 50, a 25, b 25"
}

test "a blank command counts in the total, and takes none of the three places" {
  launched = [launch("d", 10), launch("", 60), launch("c", 10), launch("b", 10), launch("a", 10)]
  expect shares(launched, :cpu) == "a 10, b 10, c 10"
  expect shares([launch("", 60)], :cpu) == ""
}

test "commands are ranked by their exact amounts, and a half is rounded up" {
  expect shares([launch("a", 1), launch("b", 7)], :cpu) == "b 88, a 13"
  expect shares([launch("a", 1000), launch("b", 1001), launch("c", 0)], :cpu) == "b 50, a 50, c 0"
}
