// What a report should say about a list, worked out from the two models by trying everything. It
// takes names that need no escapes.
import ./new_model
import ./old_model

pub fn sorted(names: [Text], is_decimal: Bool) -> List<Text> {
  var list = copy names
  list.sort_with((a, b) => new_model.precedes(a, b, is_decimal))
  list
}

fn distinct(names: [Text], is_decimal: Bool) -> List<Text> {
  sorted(Set.of(names).keys(), is_decimal)
}

fn section(findings: [Text], totals: Str, limit: Size?) -> Text {
  shown = findings.first_items(limit else findings.size)
  rest = if shown.size < findings.size { " ({findings.size - shown.size} not shown)" } else { "" }
  shown.map(line => "  {line}\n").join("") + "  {totals}{rest}\n"
}

pub fn pairs(saved: [Text], limit: Size?, is_decimal: Bool) -> Text {
  names = distinct(saved, is_decimal)
  var findings = List<Text>(), count = 0
  for at, a in names {
    for b in names[at + 1..] {
      count += 1
      start = "\"{a}\" < \"{b}\", but the old code"
      match old_model.verdict(a, b) {
        :before => {}
        :after => findings.push("{start} reverses them")
        :tie => findings.push("{start} ties them")
        :contradictory => findings.push("{start} contradicts itself")
      }
    }
  }

  section(findings, "pairs that differ: {findings.size} of {count}", limit)
}

fn was_before(a: Str, b: Str) -> Bool { old_model.verdict(a, b) == :before }

pub fn circles(saved: [Text], limit: Size?, is_decimal: Bool) -> Text {
  names = distinct(saved, is_decimal)
  var findings = List<Text>()
  for at, a in names {
    for c in names[at + 1..] {
      for b in names[at + 1..] {
        if was_before(a, b) and was_before(b, c) and was_before(c, a) {
          findings.push("the old code has \"{a}\" < \"{b}\" < \"{c}\" < \"{a}\"")
        }
      }
    }
  }

  section(findings, "circles: {findings.size}", limit)
}

pub fn fewest_moves(names: [Text], is_decimal: Bool) -> Int {
  // longest[at] is the size of the longest sorted subsequence that ends at `at`.
  var longest = List<Int>()
  for at, name in names {
    var size = 1
    for earlier in 0..at {
      if not new_model.precedes(name, names[earlier], is_decimal) {
        size = max(size, longest[earlier] + 1)
      }
    }

    longest.push(size)
  }

  names.size - (longest.max() else 0)
}

// Makes the printed moves as README.md says to. Returns none if one doesn't fit the list.
pub fn after_moves(saved: [Text], lines: [Str]) -> List<Text>? {
  var taken = Set<Int>(), insertions = List<(Int, Text)>()
  for line in lines {
    (name, rest) = (try line.strip_prefix("  move \"")).cut_text("\" from line ")
    (from, to) = (try rest).cut_text(" to line ")
    at = (try from.to_int()) - 1
    if (try saved.get(at)) != name or not taken.add(at) { return none }
    insertions.push(((try (try to).to_int()) - 1, name))
  }

  var list = List<Text>()
  for at, name in saved {
    if not taken.has(at) { list.push(name) }
  }

  for (at, name) in insertions {
    if not 0 <= at <= list.size { return none }
    list.insert(at, name)
  }

  list
}
