import ./problem { Problem }
import ./survey { Skill }

// Reports on skills that have no pieces, and one omitted name each.
fn report_on(skills: [(Str, Size, Omission)], completes_most: Bool = true) -> Text {
  found = Survey {
    skills: skills.map(((name, _, why)) => Skill {
      name,
      items: [Item { name: "{name}/x", status: :omitted(why) }],
    }),
    problem: Problem { needs: skills.map(((_, need, _)) => need), filed: [], max_uses: 1 },
    blank_count: 0,
    other_folders: [],
  }

  report(found, Allocation { ..allocation.allocate(found.problem), completes_most })
}

test "what couldn't be read is beside the shortfall that it might explain, and no other" {
  text = report_on([
    ("a", 1, :unreadable_folder(:denied)),
    ("b", 2, :hidden),
    ("c", 0, :unreadable(:other)),
  ])
  expected = """
    Shortfall of 1: a
      It needs 1, and its evidence can supply 0.
      There may be more evidence in what couldn't be read:
      not read         a/x (unreadable folder: access is denied)

    Shortfall of 2: b
      It needs 2, and its evidence can supply 0.

    a: 0 of 1, short by 1
    """

  expect text.contains(expected) and text.contains("not read         c/x")
}

test "a name can't add a line or move the cursor" {
  text = report_on([("a", 1, :broken_link("x\na: 1 of 1, enough\u{1b}[A"))])
  expect not text.contains("\na: 1 of 1") and not text.contains("\u{1b}")
}

test "the summary says if the search was cut short" {
  completes_most = each(true, false)
  expect report_on([("a", 1, :empty)], completes_most).contains("--exhaustive") != completes_most
}
