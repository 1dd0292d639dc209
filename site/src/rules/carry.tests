import ./blocks { Design }

fn scene(day: Day, entries: [(BlockId, Entry)]) -> Scene {
  Scene { id: 1, number: "", title: "", day, entries: Map.of(entries, entry => entry) }
}

// How block 1 looks in each scene, with a dash where it doesn't show.
fn told(scenes: [Scene]) -> List<Text> {
  looks(scenes).map(look => {
    piece = look.get(1) else return "-"
    "{piece.design.spot.label}: {piece.stage_name() else "on"}"
  })
}

test "a wound heals by story day, and not by the number of scenes" {
  gash = Entry.begin(Version(Block(:gash, :belly)))
  expect told([scene(1, []), scene(4, [(1, gash)]), scene(4, []), scene(5, []), scene(14, [])])
    == ["-", "Belly: Fresh", "Belly: Fresh", "Belly: Clotted", "Belly: Scar"]
}

test "a revision keeps the healing going, and a new beginning restarts it" {
  gash = Block(:gash, :belly)
  moved = Block { ..gash, design: Design { ..gash.design, spot: :jaw } }
  expect told([
    scene(1, [(1, :begin(Version(gash)))]),
    scene(4, [(1, :revise(Version(moved)))]),
    scene(5, [(1, :begin(Version(moved)))]),
  ]) == ["Belly: Fresh", "Jaw: Scabbed", "Jaw: Fresh"]
}

test "a piece that has come off isn't brought back by a revision" {
  horn = Block(:horn, :skull)
  expect told([
    scene(1, [(1, :begin(Version(horn)))]),
    scene(2, [(1, :end)]),
    scene(3, [(1, :revise(Version(horn)))]),
    scene(4, [(1, :begin(Version(horn)))]),
  ]) == ["Skull: on", "-", "-", "Skull: on"]
}

test "a bruise fades away by itself" {
  bruise = Entry.begin(Version(Block(:bruise, :jaw)))
  expect told([scene(1, [(1, bruise)]), scene(9, []), scene(10, [])])
    == ["Jaw: Red", "Jaw: Yellowing", "-"]
}

test "a name that's cleared is the same as the shape's own" {
  horn = Block(:horn, :skull)
  unnamed = Block { ..horn, design: Design { ..horn.design, name: "" } }
  [first, second] = looks([
    scene(1, [(1, :begin(Version(horn)))]),
    scene(1, [(1, :revise(Version(unnamed)))]),
  ]) else {
    panic("each scene has a look")
  }

  expect first == second
}
