import system { FakeStdout }

const readme: [u8] = embed "../README.md"
const source: [u8] = embed "first_example.stet"

test "README.md shows this code, as a caller would import it" {
  (_heading, rest) = source.cut('\n')
  code = rest else panic("the code follows its heading")
  expect readme.contains(code.replace("import fitline", "import local/fitline"))
}

test "README.md shows what this prints" {
  var stdout = FakeStdout.new()
  with Console = edit stdout { main() }
  expect readme.contains("```text\n{stdout.out.utf8_lossy()}```")
}
