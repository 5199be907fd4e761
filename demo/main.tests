import system { FakeStdout }

test "the demo prints its status bars and labels" {
  var stdout = FakeStdout.new()
  with Console = edit stdout { main() }
  expect stdout.out.utf8_lossy().lines() == [
    " 90 columns  INSERT | ~/projects/café/src/menu.stet | feature/autumn-menu | UTF-8 | line 12, column 4",
    " 80 columns  INSERT | …s/café/src/menu.stet | feature/autumn-menu | UTF-8 | line 12, column 4",
    " 60 columns  INSERT | …menu.stet | feature/a…umn-menu | line 12, column 4",
    " 45 columns  INSERT | …é/src/menu.stet | line 12, column 4",
    " 28 columns  INSERT | …c/menu.stet | 12:4",
    " 14 columns  I | …menu.stet",
    " 12 columns  …c/menu.stet",
    "  3 columns  ",
    "260 dots     Organic Crème fraîche d'Isigny 200 g",
    "220 dots     Crème fraîche d'Isigny 200 g",
    "160 dots     Crème fraîche 200 g",
    "110 dots     Crème f... 200 g",
    " 50 dots     200 g",
  ]
}
