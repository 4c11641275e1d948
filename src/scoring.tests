// Reads notes such as "ann sales bo design", in which Ann of Sales thanks Bo of Design.
fn credits_of(notes: [Str]) -> List<Credit> {
  notes.map(note => {
    [author_id, author_team, recipient_id, recipient_team] =
      note.words().list() else panic("not four words")
    Credit { author_id, author_team, recipient_id, recipient_team }
  })
}

// Gives each person's place, id, teams and people.
fn ranked(notes: [Str]) -> List<Text> {
  placings(credits_of(notes))
    .map(it => "{it.place} {it.reach.person_id} {it.reach.teams.size} {it.reach.people.size}")
    .sorted()
}

expect ranked([]).is_empty()

test "two friends who trade compliments stay behind someone who helped two teams" {
  var notes: List<Str> = ["ann sales cy legal", "bo design cy legal"]
  for _ in 0..20 { notes.extend(["ann sales bo design", "bo design ann sales"]) }
  expect ranked(notes) == ["1 cy 2 2", "2 ann 1 1", "2 bo 1 1"]
}

test "one other team beats any number of teammates, and people break a tie" {
  to_ann = ["di sales ann sales", "ed sales ann sales", "flo sales ann sales"]
  to_others = ["di sales bo design", "di sales cy legal", "ed sales cy legal", "di sales gus legal"]
  expect ranked(to_ann[..] + to_others) == ["1 cy 1 2", "2 bo 1 1", "2 gus 1 1", "4 ann 0 3"]
}

test "a friend who changes teams and writes again adds nothing" {
  expect ranked(["ann sales bo design", "ann legal bo design"]) == ["1 bo 1 1"]
  expect ranked(["ann design bo design", "ann legal bo design"]) == ["1 bo 0 1"]
}

test "a team is other if it wasn't the person's own at the time" {
  expect ranked(["ann sales bo design", "cy design bo sales", "di sales bo sales"]) == ["1 bo 2 3"]
}

type Few = Int where 0 <= it <= 3

test "writing again, from any team, moves nobody" (
  drawn: List<(Few, Few, Few, Few)>,
  new_team: Few,
) {
  firsts = drawn.map(it => "{it.0} {it.1} {it.2} {it.3}")
  repeats = drawn.map(it => "{it.0} {new_team} {it.2} {it.3}")
  both = firsts + repeats
  expect ranked(both.map(note => note[..])) == ranked(firsts.map(note => note[..]))
}

// Gives the position of each note that counts for Bo, and whether it brings a new team.
fn behind_bo(notes: [Str]) -> List<(Int, Bool)> {
  contributions(credits_of(notes), "bo").map(it => (it.at, it.is_new_team))
}

expect behind_bo([]).is_empty() and behind_bo(["bo design ann sales"]).is_empty()

test "a note to someone else neither makes a repeat nor uses up a team's mark" {
  expect behind_bo(["ann sales cy legal", "ann sales bo design", "al sales bo design"])
    == [(1, true), (2, false)]
}

test "neither a repeat nor a note from a teammate uses up a team's mark" {
  expect behind_bo(["ann design bo design", "ann legal bo design", "cy legal bo design"])
    == [(0, false), (2, true)]
  expect behind_bo(["di design bo design", "cy design bo sales"]) == [(0, false), (1, true)]
}

test "the notes behind each place add up to its figures" (drawn: List<(Few, Few, Few, Few)>) {
  notes = drawn.map(it => "{it.0} {it.1} {it.2} {it.3}")
  credits = credits_of(notes.map(note => note[..]))
  for placing in placings(credits) {
    behind = contributions(credits, placing.reach.person_id)
    expect behind.size == placing.reach.people.size
    expect behind.filter(it => it.is_new_team).map(it => credits[it.at].author_team).sorted()
      == placing.reach.teams.keys().sorted()
  }
}
