fn did(job: Str) -> Deed { Deed { at: 0, job } }

expect kind_of(did("Washing-up")) == "dishes"
expect kind_of(did("hung out the washing")) == "laundry"
expect kind_of(did("cleaned the cat's litter tray")) == "pets"
expect kind_of(did("fixed the dishwasher")) == "fixing"
expect kind_of(did("Bins!")) == "bins"
expect kind_of(did("Bingo catch-up")) == "bingo catch-up"
expect kind_of(did("Geschirr spülen")) == "geschirr spülen"
expect kind_of(Deed { at: 0, job: "cooked the books", kind: "Admin" }) == "admin"

test "an everyday kind's own name is recognized as a job" {
  kind = each(Everyday.all)
  expect kind_of(did(kind.name)) == kind.name
}

test "an everyday kind keeps its crayon, though a commoner kind wants one first" {
  palette = Palette.new([did("dishes"), did("homework"), did("Homework")])
  expect palette.crayons.keys() == ["homework", "dishes"]
  expect palette.crayons.values() == [:red, :blue]
}

test "an invisible character doesn't make another kind" {
  deeds = ["homework", "homework\u{200b}", "hoo\u{ad}vered"].map(job => did(job))
  expect Palette.new(deeds).crayons.keys() == ["homework", "cleaning"]
}

test "when the crayons run out, the rarest kinds are odd jobs" {
  deeds = List.filled_by(20, n => did("job {n}")) + [did("job 19")]
  palette = Palette.new(deeds)
  expect palette.crayons.size == Crayon.all.size
  expect palette.crayon_for(did("job 19")) == :blue
  expect palette.crayon_for(did("job 18")) == :gray
  expect palette.crayons.get("odd jobs") == :gray
}

test "every deed's crayon is in the key, under just one kind" (
  everyday: List<Everyday>,
  others: List<u8>,
) {
  deeds = everyday.map(kind => did(kind.name)) + others.map(n => did("job {n}"))
  palette = Palette.new(deeds)
  for deed in deeds {
    expect palette.crayons.count((_, crayon) => crayon == palette.crayon_for(deed)) == 1
  }
}
