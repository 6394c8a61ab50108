import ./samples { day, docket_of }

// Describes what the first line excludes.
fn excluded(lines: [Str]) -> Text {
  checked = docket_of(lines)
  found = exclusion(checked, checked.entries[0]) else return "nothing"
  dates = "{calendar.iso(found.period.first)} {calendar.iso(found.period.last)}"
  if found.is_open { "{dates} open" } else { dates }
}

test "the clock starts at the later of the indictment and the first appearance" {
  indicted = "2026-03-02 indictment"
  expect start(docket_of([indicted, "2026-03-09 arraignment"])) == day("2026-03-09")
  expect start(docket_of([indicted, "2026-03-09 arraignment", "2026-03-05 first appearance"]))
    == day("2026-03-05")
  expect start(docket_of([indicted, "2026-03-09 arraignment", "2026-02-20 first appearance"]))
    == day("2026-03-02")
  expect start(docket_of([indicted, "2026-04-20 arraignment", "2026-03-09 arraignment"]))
    == day("2026-03-09")
}

test "the clock doesn't start without both" {
  expect start(docket_of(["2026-03-09 arraignment"])) fails :no_indictment
  expect start(docket_of(["2026-03-02 indictment"])) fails :no_appearance
}

test "a matter is excluded from its first day through its last, and is open until then" {
  kind = each(entries.Kind.all)
  began = "2026-03-10 {kind.began}: x"
  expect excluded([began, "2026-05-20 {kind.ended}: x"]) == "2026-03-10 2026-05-20"
  expect excluded([began, "2026-03-10 {kind.ended}: x"]) == "2026-03-10 2026-03-10"
  expect excluded([began]) == "2026-03-10 2026-06-01 open"
}

test "at most 30 days under advisement are excluded" {
  filed = "2026-03-10 motion filed"
  submitted = "2026-04-01 motion submitted"
  expect excluded([filed, submitted, "2026-04-30 motion decided"]) == "2026-03-10 2026-04-30"
  expect excluded([filed, submitted, "2026-05-01 motion decided"]) == "2026-03-10 2026-05-01"
  expect excluded([filed, submitted, "2026-05-02 motion decided"]) == "2026-03-10 2026-05-01"
  expect excluded([filed, submitted]) == "2026-03-10 2026-05-01 open"
  expect excluded([filed, "2026-05-20 motion submitted"]) == "2026-03-10 2026-06-01 open"
}

test "a continuance is excluded only with findings" {
  order = "2026-05-01 continuance through 2026-07-01"
  expect excluded(["{order} with findings: complex case"]) == "2026-05-01 2026-07-01"
  expect excluded(["{order} without findings"]) == "nothing"
}

expect excluded(["2026-03-09 arraignment"]) == "2026-03-09 2026-03-09"
expect excluded(["2026-03-02 indictment"]) == "nothing"
expect excluded(["2026-03-09 trial set for 2026-05-01"]) == "nothing"
