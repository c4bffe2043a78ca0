// The new order without --decimal, as `sort` prints it and as reports see it.
import server/scenarios { CommandResult, run_command }
import ./tool { as_file, expect_sorted_as, with_tool }

// Both orders agree on these names, which are already in order.
fn expect_nothing_to_report(names: [Text]) {
  expected = """
    list "-"
      pairs that differ: 0 of {names.size * (names.size - 1) / 2}
      circles: 0
      items to move: 0 of {names.size}

    """
  with_tool(() => {
    expect run_command("report -", input: as_file(names)) == CommandResult { stdout: expected }
  })
}

test "sort prints a list in the new order" with scenarios {
  with_tool(() => {
    expect run_command("sort scans") == CommandResult { stdout: "scan 02\nscan 5\nscan 010\n" }
    expect run_command("sort -", input: "") == CommandResult {}
  })
}

// A number after a word

test "an item that was typed without its space needn't move" with scenarios {
  tracks = List.filled_by(100, at => if at % 5 == 4 { "track{at + 1}" } else { "track {at + 1}" })
  items: List<Text> = ["item 1", "item2", "item 10"]
  expect_nothing_to_report(each(items, tracks))
}

test "a number right after a letter sorts as if it had a space" with scenarios {
  expect_sorted_as(
    "item|item 10|café2|item(a)|item 2|item 02|item -3|item2|item-2|item4294967297|items|"
      + "café 10|item 99999999999999999999999|item a|item_3|Item2",
    "café2|café 10|item|item -3|Item2|item 02|item 2|item-2|item2|item_3|item 10|"
      + "item4294967297|item 99999999999999999999999|item a|item(a)|items",
  )
}

test "no space is read after a number, and a shorter word still goes first" with scenarios {
  expect_sorted_as(
    "12 Main St|12B Main St|1.10|1.9|vol 2|Chapter Notes|Chapter 2|Anna Fox|Ann Lee|vol. 10",
    "1.9|1.10|12 Main St|12B Main St|Ann Lee|Anna Fox|Chapter 2|Chapter Notes|vol 2|vol. 10",
  )
}

test "pairs reads a space before a number too" with scenarios {
  expected = """
    list "-"
      "item 2" < "item2", but the old code ties them
      "item 2" < "item(a)", but the old code reverses them
      "item2" < "item(a)", but the old code reverses them
      pairs that differ: 3 of 3

    """
  with_tool(() => {
    expect run_command("pairs -", input: "item(a)\nitem2\nitem 2\n")
      == CommandResult { stdout: expected }
  })
}

test "a report on names with and without the space has all three parts" with scenarios {
  expected = """
    list "-"
      "scan 02" < "scan010", but the old code reverses them
      pairs that differ: 1 of 3
      the old code has "scan 02" < "scan5" < "scan010" < "scan 02"
      circles: 1
      move "scan010" from line 1 to line 3
      items to move: 1 of 3

    """
  with_tool(() => {
    expect run_command("report -", input: "scan010\nscan 02\nscan5\n")
      == CommandResult { stdout: expected }
  })
}

// Extensions

test "an original that's before its copies needn't move" with scenarios {
  expect_nothing_to_report(["photo.jpg", "photo 2.jpg", "photo 10.jpg"])
}

test "a point goes before other separators only if a letter follows it" with scenarios {
  expect_sorted_as(
    "photo (1).jpg|photo.3.jpg|photo2.jpg|photo 2.1.jpg|photo 10.jpg|photo.tar.gz|photo copy.jpg|"
      + "photo.jpg|photo",
    "photo|photo.jpg|photo.tar.gz|photo (1).jpg|photo2.jpg|photo 2.1.jpg|photo.3.jpg|photo 10.jpg|"
      + "photo copy.jpg",
  )
}

test "a word ends in a letter, and an extension starts with one" with scenarios {
  expect_sorted_as(
    "C#2|C# 10|(a)2|(a) 10|backup.7z|backup 2.7z",
    "(a) 10|(a)2|backup 2.7z|backup.7z|C# 10|C#2",
  )
}

// Folders

test "a folder's files that are together needn't move" with scenarios {
  expect_nothing_to_report(["trip/day 1", "trip/notes", "trip extras/map"])
}

test "a slash goes before every other separator" with scenarios {
  expect_sorted_as(
    "trip/2.jpg|trip/notes|trip.txt|trip|trip extras/map|Trip/map|trip2/a|trip/10.jpg|trip 10/a|"
      + "trip/.hidden",
    "trip|trip/.hidden|trip/2.jpg|trip/10.jpg|Trip/map|trip/notes|trip.txt|trip2/a|trip 10/a|"
      + "trip extras/map",
  )
}

test "subfolders that differ by a separator at their start stay apart" with scenarios {
  expect_nothing_to_report(["p/_build/a", "p/_build/c", "p/build/b"])
  expect_sorted_as(
    "p/build/b|p/.config/a|p/config/b|p/_build/c|p/.config/c|p/_build/a",
    "p/.config/a|p/.config/c|p/_build/a|p/_build/c|p/build/b|p/config/b",
  )
}

test "what follows a slash reads as the start of a name does" with scenarios {
  expect_sorted_as(
    "trip /ab|trip/_/b|trip/a|trip/.z|trip/-5|trip/ -7|trip/ b|trip//d|trip|trip/2|trip/-x|"
      + "trip.txt|trip/+1|trip/c|trip/",
    "trip|trip/|trip/_/b|trip//d|trip/.z|trip/-x|trip/ -7|trip/-5|trip/+1|trip/2|trip/a|trip /ab|"
      + "trip/ b|trip/c|trip.txt",
  )
}

// Signs

test "negative numbers in a folder needn't move" with scenarios {
  expect_nothing_to_report(["t/-10", "t/-2", "t/0", "t/1", "t/5"])
}

test "a grid of tiles with negative coordinates needn't move" with scenarios {
  expect_nothing_to_report(List.filled_by(121, at => "tile {at / 11 - 5},{at % 11 - 5}"))
}

test "a sign may follow a comma, but not a colon" with scenarios {
  expect_sorted_as(
    "t:-10|x,0|t:-2|x,+1|t:0|x-2|x,-5|x,2|Song -03|x-10|x,-1|Song -01",
    "Song -03|Song -01|t:-2|t:-10|t:0|x-2|x-10|x,-5|x,-1|x,0|x,+1|x,2",
  )
}

// Blanks at a name's start

test "a number with a space before it needn't move" with scenarios {
  expect_nothing_to_report(["2", " 10"])
}

test "blanks at a name's start don't count, but other separators and signs do" with scenarios {
  expect_sorted_as(
    "  banana|_draft||apple|\t11|cherry| 10| |2| -5",
    "| |_draft| -5|2| 10|\t11|apple|  banana|cherry",
  )
}

// Several of those lists at once

test "one report finds nothing in four lists that the old code had right" with scenarios {
  expected = """
    list "items"
      pairs that differ: 0 of 3
      circles: 0
      items to move: 0 of 3
    list "photos"
      pairs that differ: 0 of 3
      circles: 0
      items to move: 0 of 3
    list "paths"
      pairs that differ: 0 of 3
      circles: 0
      items to move: 0 of 3
    list "numbers"
      pairs that differ: 0 of 1
      circles: 0
      items to move: 0 of 2

    """
  with_tool(() => {
    scenarios.write_file("items", "item 1\nitem2\nitem 10\n")
    scenarios.write_file("photos", "photo.jpg\nphoto 2.jpg\nphoto 10.jpg\n")
    scenarios.write_file("paths", "trip/day 1\ntrip/notes\ntrip extras/map\n")
    scenarios.write_file("numbers", "2\n 10\n")
    expect run_command("report items photos paths numbers") == CommandResult { stdout: expected }
  })
}

test "one report finds nothing in subfolders, readings and tiles that are in order" with scenarios {
  expected = """
    list "folders"
      pairs that differ: 0 of 3
      circles: 0
      items to move: 0 of 3
    list "readings"
      pairs that differ: 0 of 10
      circles: 0
      items to move: 0 of 5
    list "tiles"
      pairs that differ: 0 of 28
      circles: 0
      items to move: 0 of 8

    """
  with_tool(() => {
    scenarios.write_file("folders", "p/_build/a\np/_build/c\np/build/b\n")
    scenarios.write_file("readings", "t/-10\nt/-2\nt/0\nt/1\nt/5\n")
    scenarios.write_file(
      "tiles",
      "tile -1,-10\ntile -1,-2\ntile -1,0\ntile -1,3\ntile 0,-10\ntile 0,-2\ntile 0,0\ntile 0,3\n",
    )
    expect run_command("report folders readings tiles") == CommandResult { stdout: expected }
  })
}
