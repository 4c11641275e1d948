// Reads notes such as "ann sales bo design", in which Ann of Sales thanks Bo of Design.
pub fn credits_of(notes: [Str]) -> List<Credit> {
  notes.map(note => {
    [author_id, author_team, recipient_id, recipient_team] =
      note.words().list() else panic("not four words")
    Credit { author_id, author_team, recipient_id, recipient_team }
  })
}

// Gives each person's place, id, teams and people.
fn ranked(notes: [Str]) -> List<Text> {
  placings(credits_of(notes))
    .map(it => "{it.place} {it.reach.person_id} {it.reach.teams.size} {it.reach.people.size}")
    .sorted()
}

expect ranked([]).is_empty()

test "two friends who trade compliments stay behind someone who helped two teams" {
  var notes: List<Str> = ["ann sales cy legal", "bo design cy legal"]
  for _ in 0..20 { notes.extend(["ann sales bo design", "bo design ann sales"]) }
  expect ranked(notes) == ["1 cy 2 2", "2 ann 1 1", "2 bo 1 1"]
}

test "one other team beats any number of teammates, and people break a tie" {
  to_ann = ["di sales ann sales", "ed sales ann sales", "flo sales ann sales"]
  to_others = ["di sales bo design", "di sales cy legal", "ed sales cy legal", "di sales gus legal"]
  expect ranked(to_ann[..] + to_others) == ["1 cy 1 2", "2 bo 1 1", "2 gus 1 1", "4 ann 0 3"]
}

test "a friend who changes teams and writes again adds nothing" {
  expect ranked(["ann sales bo design", "ann legal bo design"]) == ["1 bo 1 1"]
  expect ranked(["ann design bo design", "ann legal bo design"]) == ["1 bo 0 1"]
}

test "a team is other if it wasn't the person's own at the time" {
  expect ranked(["ann sales bo design", "cy design bo sales", "di sales bo sales"]) == ["1 bo 2 3"]
}

type Few = Int where 0 <= it <= 3

test "writing again, from any team, moves nobody" (
  drawn: List<(Few, Few, Few, Few)>,
  new_team: Few,
) {
  firsts = drawn.map(it => "{it.0} {it.1} {it.2} {it.3}")
  repeats = drawn.map(it => "{it.0} {new_team} {it.2} {it.3}")
  both = firsts + repeats
  expect ranked(both.map(note => note[..])) == ranked(firsts.map(note => note[..]))
}
