import system { FakeLog, FakeStdout }

const readme: Str = embed "../README.md"
const program: Str = embed "first_sync.stet"

test "README.md has this program, and shows just what it prints" {
  // Another project imports the package by the name that it was added under.
  code = program.cut('\n').1 else panic("it follows the comment")
  expect readme.contains("```stet\n{code.replace("import ", "import local/")}```")

  var stdout = FakeStdout.new()
  status = with Console = edit stdout, Log = FakeLog.new() { main() }
  expect status == 0 and readme.contains("```text\n{stdout.out.utf8_lossy()}```")
}
