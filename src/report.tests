import ./list_file { Line }
import ./problem { Problem }
import ./samples { gate }
import ./survey { Skill }

// Reports on skills that have no pieces, and one omitted name each.
fn report_on(skills: [(Str, Size, Omission)], completes_most: Bool = true) -> Text {
  found = Survey {
    skills: skills.map(((name, _, why)) => Skill {
      name,
      items: [Item { name: "{name}/x", status: :omitted(why) }],
    }),
    problem: Problem { needs: skills.map(((_, need, _)) => need), filed: [], max_uses: 1 },
    blank_count: 0,
    other_folders: [],
  }

  report(
    found,
    Allocation { ..allocation.allocate(found.problem), completes_most },
    shows_fingerprints: false,
  )
}

test "what couldn't be read is beside the shortfall that it might explain, and no other" {
  text = report_on([
    ("a", 1, :unreadable_folder(:denied)),
    ("b", 2, :hidden),
    ("c", 0, :unreadable(:other)),
  ])
  expected = """
    Shortfall of 1: a
      It needs 1, and its evidence can supply 0.
      There may be more evidence in what couldn't be read:
      not read         a/x (unreadable folder: access is denied)

    Shortfall of 2: b
      It needs 2, and its evidence can supply 0.

    a: 0 of 1, short by 1
    """

  expect text.contains(expected) and text.contains("not read         c/x")
}

test "a name can't add a line or move the cursor" {
  text = report_on([("a", 1, :broken_link("x\na: 1 of 1, enough\u{1b}[A"))])
  expect not text.contains("\na: 1 of 1") and not text.contains("\u{1b}")
}

test "a ruling that matches nothing keeps its tabs, but a folder's name doesn't" {
  found = Survey {
    skills: [],
    problem: Problem { needs: [], filed: [], max_uses: 1 },
    blank_count: 0,
    other_folders: ["old\tjobs"],
    unmatched: [Line { number: 3, text: "reject\t{gate}\ta\u{1b}[A" }],
  }

  text = report(found, allocation.allocate(found.problem), shows_fingerprints: true)
  expect text.lines()[4..] == [
    "Folders that match no skill: old\u{fffd}jobs",
    "Line 3 of the rulings matches nothing: reject\t{gate}\ta\u{fffd}[A",
  ]
}

test "the summary says if the search was cut short" {
  completes_most = each(true, false)
  expect report_on([("a", 1, :empty)], completes_most).contains("--exhaustive") != completes_most
}

// Reports on skills named a, b, c and so on. Each has a file for each of its pieces, and a folder
// that couldn't be read.
fn report_on_problem(problem: Problem) -> Text {
  skills = List.filled_by(problem.needs.size, skill => {
    name = "abcd"[skill..skill + 1]
    var items = List<Item>()
    for piece, filed_under in problem.filed {
      if filed_under.has(skill) {
        items.push(Item { name: "{name}/{piece + 1}", status: :piece(piece) })
      }
    }

    items.push(Item { name: "{name}/x", status: :omitted(:unreadable_folder(:denied)) })
    Skill { name, items }
  })

  report(
    Survey { skills, problem, blank_count: 0, other_folders: [] },
    allocation.allocate(problem),
    shows_fingerprints: false,
  )
}

test "what couldn't be read is named for every member of a group, short or not" {
  expected = """
      There may be more evidence in what couldn't be read:
      not read         a/x (unreadable folder: access is denied)
      not read         c/x (unreadable folder: access is denied)
      not read         d/x (unreadable folder: access is denied)

    a: 1 of 1, enough
    """

  problem = Problem { needs: [1, 1, 1, 1], filed: [[0, 2, 3], [1]], max_uses: 1 }
  expect report_on_problem(problem).contains(expected)
}

test "a piece is contested only if more of the group want it than it may serve" {
  expected = """
    Shortfall of 1, in competing skills: a, b, c
      Together they need 7, and their evidence can supply 6.
      contested    #1  a/1 (filed under a, b, c)
      There may be more evidence in what couldn't be read:
    """

  // Piece #2 can serve both of its skills. So can #3, since d isn't in the group.
  problem = Problem { needs: [2, 3, 2, 0], filed: [[0, 1, 2], [0, 1], [1, 2, 3]], max_uses: 2 }
  expect report_on_problem(problem).contains(expected)
}

test "each omission is explained, and is beside the shortfall if it may hide evidence" {
  cases: List<(Omission, Text, Bool)> = [
    (:hidden, "hidden", false),
    (:clutter, "clutter", false),
    (:empty, "empty", false),
    (:special, "not an ordinary file", false),
    (:link_to_top, "a link to the whole portfolio", false),
    (:no_folder, "there's no such folder", true),
    (:broken_link("y"), "a broken link to y", true),
    (:unreadable_link("y", :denied), "a link to y, which is private or needs --linked", true),
    (:unreadable_link("y", :invalid), "a link to y, which loops or is too long", true),
    (:unreadable_link("y", :missing), "a link to y: no such file or folder", true),
    (:unreadable_folder(:denied), "unreadable folder: access is denied", true),
    (:unreadable(:denied), "unreadable: access is denied", true),
  ]

  for (why, reason, may_hide_evidence) in cases {
    rows = report_on([("a", 1, why)]).lines().filter(line => line.ends_with(" a/x ({reason})"))
    labels = rows.map(line => line[..12].trim())
    expect labels.join(", ") == if may_hide_evidence { "not read, not read" } else { "ignored" }
  }
}

test "a contested piece's row leaves out a member that it's signed for" {
  // Piece #1 has one use left, for b or c. Piece #2 is what puts a in the group.
  signed = Map.of_pairs<Size, Set<Size>>([(0, Set.of([0]))])
  problem = Problem { needs: [2, 2, 2], filed: [[0, 1, 2], [0, 1, 2]], max_uses: 2, signed }
  expect report_on_problem(problem).contains("""
      Together they need 6, and their evidence can supply 4.
      contested    #2  a/2 (filed under a, b, c)
      contested    #1  b/1 (filed under b, c)
    """)
}
