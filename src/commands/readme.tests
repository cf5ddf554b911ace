// Runs the example in README.md.
import server/scenarios
import ../main { output, with_client }
import ./clients { SampleClient }

const readme: Str = embed "../../README.md"
const assets: Str = embed "../../example/assets.csv"
const events: Str = embed "../../example/events.csv"
const example = SampleClient { assets, events, periods: "monthly", through: "2025-12-31" }

// Whether README.md has this text as a whole indented block.
fn is_shown(text: Str) -> Bool {
  readme.contains("\n\n" + text.lines().map(line => "    {line}\n").join("") + "\n")
}

test "the example in README.md runs as shown" with scenarios {
  expect is_shown(assets) and is_shown(events)

  commands = readme.lines().filter_map(line => line.strip_prefix("    $ tmp/main "))
  expect not commands.is_empty()
  with_client(example, () => {
    for command in commands {
      printed = output(command.replace(" example", " c"))
      expect is_shown("$ tmp/main {command}\n{printed}")
    }
  })
}
