// What the tests in this folder share. They run the real main on a simulated machine, with the real
// C code.
import server/scenarios { CommandResult, run_command }
import ../main

// Every test starts with these on its disk.
const files: [(Str, [u8])] = [("scans", "scan 010\nscan 02\nscan 5\n"), ("zero", "a\nb\0c\n")]

pub fn with_tool(scene: fn()) {
  scenarios.run(main.main, autostart: false, files: files, scene)
}

pub fn as_file(lines: [Text]) -> Text { lines.map(line => "{line}\n").join("") }

pub fn decimal_option(is_decimal: Bool) -> Str {
  if is_decimal { " --decimal" } else { "" }
}

pub fn sorted_text(input: Str, is_decimal: Bool = false) -> Text {
  run = run_command("sort -{decimal_option(is_decimal)}", input: input)
  expect run.exit_code == 0
  run.stdout
}

fn split_at_bars(list: Str) -> List<Text> { list.split('|').map(name => copy name) }

// In these two lists, a | stands between each name and the next.
pub fn expect_sorted_as(saved: Str, sorted: Str, is_decimal: Bool = false) {
  with_tool(() => {
    expect sorted_text(as_file(split_at_bars(saved)), is_decimal) == as_file(split_at_bars(sorted))
  })
}
