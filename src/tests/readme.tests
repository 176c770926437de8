// README.md's examples run as they're shown.
import server/scenarios
import /src/main { output_of, with_tool }

const readme: [u8] = embed "../../README.md"
const morning: [u8] = embed "../../examples/morning.csv"

// The rest of the command, and what it prints, for each example that runs this program.
fn examples_of(program: Str) -> List<(Text, Text)> {
  page = readme.utf8_lossy()
  page.split_text("```\n$ {program} ").list()[1..].map(example => {
    (arguments, some(printed)) = example.cut_text("```").0.cut('\n') else panic("it has output")
    ("{arguments}", "{printed}")
  })
}

test "each of README.md's examples prints what's shown" with scenarios {
  [(_, first_lines)] = examples_of("head") else panic("it shows the log once")
  expect morning.starts_with(first_lines)

  examples = examples_of("tmp/swamped")
  expect examples.size == 5
  with_tool(() => {
    scenarios.write_file("examples/morning.csv", morning)
    for (arguments, printed) in examples { expect output_of(arguments) == printed }
  })
}
