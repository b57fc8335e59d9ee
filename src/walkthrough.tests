import ./drafts { Draft }
import ./parse { parse }

test "the actions after a dead end are never reached" {
  book = parse("""
    protect service = up
    fact key = present
    step Stop
      sets service = down
      undo Start
        sets service = up
    step Lock
      sets key = lost
      undo Unlock
        needs key = present
    step Patch
      leaves service = broken
      on failure Clean up
        sets service = down
    """)

  expect walkthrough(book, 2).lines() == [
    "Step 3 fails: Patch (line 11)",
    "  Known: key = lost",
    "  Uncertain: service = down or broken",
    "",
    "Rollback action 1: Clean up (line 13)",
    "  Known: service = down, key = lost",
    "",
    "Rollback action 2: Unlock (line 9)",
    "  STUCK: Line 10 needs key = present, but it is lost (set by step 2, line 8).",
    "",
    "Rollback action 3: Start (line 5)",
    "  Never reached.",
  ]
}

expect walkthrough(parse("protect a = x\nstep S"), 0)
  == "Step 1 fails: S (line 2)\n  Known: a = x\n\nThere are no rollback actions to run.\n"

test "only the actions that may be got through have a running total" {
  book = parse("""
    window 01:00 to 02:00
    protect service = up
    step Stop
      takes 1 min
      sets service = down
      undo May get stuck
        takes 2 min
        needs service = down
      undo Gets stuck
        takes 4 min
        needs service = up
      undo Never reached
        takes 8 min
      on failure Comes first
        takes 16 min
    """)

  expect walkthrough(book, 0).lines().filter(line => line.contains("Done"))
    == ["  Done 16 min after the failure.", "  Done 18 min after the failure."]
}

// What a walk says after each label that ends like this.
fn said_after(label: Str, walk: Str) -> List<Text> {
  walk.lines().filter_map(line => line.cut_text("{label}: ").1.map(rest => "{rest}"))
}

// The places where a technician gets stuck, or may, after the first `doubts` of them. They get past
// each in turn by taking its `needs` line out, and walking through the rollback again.
fn found_one_by_one(original: Draft, index: Size, doubts: Int) -> List<Text> {
  var draft = copy original, found = List<Text>()
  loop {
    stops = said_after("STUCK", walkthrough(parse(draft.text()), index))
    stop = stops.get(doubts) else return found
    line = stop.words().get(1)?.to_int() else panic("it begins with the line's number")
    draft.lines[line - 1].text = ""
    found.push(stop)
  }
}

// Returns the most needs that one of the runbook's walks names after its dead end.
fn expect_no_surprises(seed: u64) -> Int {
  draft = drafts.draw(seed)
  book = parse(draft.text())
  var most = 0
  for index in 0..book.steps.size {
    walk = walkthrough(book, index)
    later = said_after("ALSO UNMET", walk)
    doubts = walk.count("MAY GET STUCK: ")
    expect said_after("  STUCK", walk) + later == found_one_by_one(draft, index, doubts)
    most = max(most, later.size)
  }

  most
}

test "whoever gets past a dead end was told of each one that they then come to, and of no other" {
  set_time_limit(120s)
  counts = List.filled_by(1000, seed => expect_no_surprises(u64(seed)))
  expect counts.count(most => most >= 2) >= 50
}
