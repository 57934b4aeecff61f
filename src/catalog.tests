import ./samples { catalog_of }

fn Catalog.number_of(self, clue: Clue) -> Int {
  @clues.find(clue) else panic("no file has this clue")
}

fn Catalog.about(self, clue: Clue) -> List<Truth> { @truths(@number_of(clue)) }

test "knows the right answer for each file" {
  catalog = catalog_of(["2026-07-14T12:00 /club/scores.ods", "2025-01-02T12:00 /club/club.jpg"])
  expect catalog.about(:kind(:spreadsheet)) == [:yes, :no]
  expect catalog.about(:season(:winter)) == [:no, :yes]
  expect catalog.about(:word("club")) == [:yes, :yes]

  // A word that's in a path twice counts once.
  expect catalog.shares([1.0, 0.5])[catalog.number_of(:word("club"))] == Share { yes: 1.5 }
}

test "either answer is right where a file's names disagree" {
  catalog = catalog_of(["2026-07-14T12:00 /club/scores.ods /backup/scores.ods"])
  expect catalog.about(:word("scores")) == [:yes]
  expect catalog.about(:season(:summer)) == [:yes]
  expect catalog.about(:word("backup")) == [:either]
  expect catalog.shares([1.0])[catalog.number_of(:word("backup"))] == Share { either: 1.0 }
}

test "dates are in her time zone" {
  tokyo = zone.parse_posix("JST-9") else panic("it's a valid rule")
  catalog = Catalog(samples.files_of(["2026-08-31T16:00 /a"]), tokyo, samples.today)
  expect catalog.about(:season(:autumn)) == [:yes]
}
