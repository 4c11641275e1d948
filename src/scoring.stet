// How one month's notes become a ranking. `credits` is always those notes, oldest first, and
// `firsts` is those of them that aren't repeats.
import ./rows { Credit }

// The other teams and the different people that thanked someone.
pub data Reach { person_id: Text, teams: Set<Text>, people: Set<Text> }

pub data Placing { place: Int, reach: Reach }

spec fn is_repeat(credits: [Credit], at: Int) -> Bool {
  require 0 <= at < credits.size

  any earlier in 0..at {
    credits[earlier].author_id == credits[at].author_id
      and credits[earlier].recipient_id == credits[at].recipient_id
  }
}

// Keeps only the first thanks from each person to each other person.
pub fn without_repeats(credits: [Credit]) -> List<Credit> {
  claim every at in 0..credits.size { is_repeat(credits, at) or result.has(credits[at]) }
  claim every kept in result {
    any at in 0..credits.size { credits[at] == kept and not is_repeat(credits, at) }
  }

  claim every credit in credits {
    any kept in result { kept.recipient_id == credit.recipient_id }
  }

  claim has_no_repeats(result)

  var seen = Set<(Text, Text)>(), firsts = List<Credit>()
  for credit in credits {
    if seen.add((credit.author_id, credit.recipient_id)) { firsts.push(credit) }
  }

  firsts
}

spec fn has_no_repeats(credits: [Credit]) -> Bool {
  every at in 0..credits.size { not is_repeat(credits, at) }
}

spec fn is_true_reach(reach: Reach, firsts: [Credit]) -> Bool {
  (every id: Text {
    reach.people.has(id) == any credit in firsts {
      credit.recipient_id == reach.person_id and credit.author_id == id
    }
  })
    and (every id: Text {
      reach.teams.has(id) == any credit in firsts {
        credit.recipient_id == reach.person_id
          and credit.author_team == id
          and credit.recipient_team != id
      }
    })
}

// By the id of each person who was thanked.
fn reaches_in(firsts: [Credit]) -> Map<Text, Reach> {
  proved require has_no_repeats(firsts)
  claim every id: Text {
    result.has(id) == any credit in firsts { credit.recipient_id == id }
  }

  claim every id, reach in result { reach.person_id == id and is_true_reach(reach, firsts) }
  claim every _, reach in result { reach.teams.size <= reach.people.size }

  var reaches = Map<Text, Reach>()
  for at, credit in firsts {
    invariant every id: Text {
      reaches.has(id) == any it in firsts[..at] { it.recipient_id == id }
    }

    invariant every id, it in reaches { it.person_id == id and is_true_reach(it, firsts[..at]) }
    invariant every _, it in reaches { it.teams.size <= it.people.size }

    person_id = credit.recipient_id
    edit reach = reaches.get_or_insert(person_id, Reach { person_id, teams: Set(), people: Set() })
    reach.people.add(credit.author_id)
    if credit.author_team != credit.recipient_team { reach.teams.add(credit.author_team) }
  }

  reaches
}

fn Reach.score(self) -> (Int, Int) { (@teams.size, @people.size) }

spec fn is_wider(a: Reach, b: Reach) -> Bool {
  a.teams.size > b.teams.size or (a.teams.size == b.teams.size and a.people.size > b.people.size)
}

spec fn has_true_places(placed: [Placing]) -> Bool {
  every it in placed {
    it.place == 1 + placed.count(other => is_wider(other.reach, it.reach))
  }
}

// Gives everyone who was thanked their place. Those who tie share one, as in 1, 1, 3.
pub fn placings(credits: [Credit]) -> List<Placing> {
  claim every credit in credits {
    any it in result { it.reach.person_id == credit.recipient_id }
  }

  claim every it in result {
    any credit in credits { credit.recipient_id == it.reach.person_id }
  }

  claim every at in 0..result.size {
    every earlier in 0..at {
      result[earlier].reach.person_id != result[at].reach.person_id
    }
  }

  claim every it in result { is_true_reach(it.reach, without_repeats(credits)) }
  claim has_true_places(result)

  // However often a friend writes or changes teams, they never stand for more than one.
  claim every it in result { it.reach.teams.size <= it.reach.people.size }

  reaches = reaches_in(without_repeats(credits))
  prove every credit in credits { reaches.has(credit.recipient_id) }
  with_places(reaches.values())
}

fn with_places(reaches: [Reach]) -> List<Placing> {
  claim result.size == reaches.size
  claim every at in 0..reaches.size { identical(result[at].reach, reaches[at]) }
  claim has_true_places(result)

  // Most people tie with others, so each score's place is only worked out once.
  var placed = List<Placing>(), places = Map<(Int, Int), Int>()
  for reach in reaches {
    invariant every known, its_place in places {
      its_place == 1 + reaches.count(other => other.score() > known)
    }

    invariant every it in placed {
      it.place == 1 + reaches.count(other => is_wider(other, it.reach))
    }

    score = reach.score()
    place = places.get(score) else (1 + reaches.count(other => other.score() > score))
    places[score] = place
    placed.push(Placing { place, reach })
  }

  placed
}

// A note that counts for someone. `at` is its position among the month's notes.
pub data Contribution { at: Int, is_new_team: Bool }

spec fn counts_for(credits: [Credit], at: Int, person_id: Str) -> Bool {
  0 <= at < credits.size and credits[at].recipient_id == person_id and not is_repeat(credits, at)
}

// Whether a note is from another team, and no earlier one that counts has brought that team.
spec fn brings_team(credits: [Credit], at: Int) -> Bool {
  require 0 <= at < credits.size

  credit = credits[at]
  credit.author_team != credit.recipient_team and not any earlier in 0..at {
    counts_for(credits, earlier, credit.recipient_id)
      and credits[earlier].author_team == credit.author_team
      and credits[earlier].recipient_team != credit.author_team
  }
}

// Whether `reach` has just the people and other teams of the notes that count, up to `end`.
spec fn is_reach_up_to(reach: Reach, credits: [Credit], end: Int) -> Bool {
  (every id: Text {
    reach.people.has(id) == any at in 0..end {
      counts_for(credits, at, reach.person_id) and credits[at].author_id == id
    }
  })
    and (every id: Text {
      reach.teams.has(id) == any at in 0..end {
        counts_for(credits, at, reach.person_id)
          and credits[at].author_team == id
          and credits[at].recipient_team != id
      }
    })
}

proof fn same_size(a: Set<Text>, b: Set<Text>) {
  require every id: Text { a.has(id) == b.has(id) }
  claim a.size == b.size
}

proof fn same_figures(ranked: Reach, listed: Reach, credits: [Credit]) {
  require is_true_reach(ranked, without_repeats(credits))
  require is_reach_up_to(listed, credits, credits.size) and listed.person_id == ranked.person_id
  claim listed.people.size == ranked.people.size and listed.teams.size == ranked.teams.size

  same_size(listed.people, ranked.people)
  same_size(listed.teams, ranked.teams)
}

// The notes behind one person's place, oldest first.
pub fn contributions(credits: [Credit], person_id: Str) -> List<Contribution> {
  claim every it in result {
    counts_for(credits, it.at, person_id) and it.is_new_team == brings_team(credits, it.at)
  }

  claim every at in 0..credits.size {
    if counts_for(credits, at, person_id) {
      any it in result { it.at == at }
    }
  }

  claim every j in 0..result.size {
    every i in 0..j { result[i].at < result[j].at }
  }

  // Whoever checks a place by counting gets the ranking's own figures.
  claim every placing in placings(credits) {
    if placing.reach.person_id == person_id {
      result.size == placing.reach.people.size
        and result.count(it => it.is_new_team) == placing.reach.teams.size
    }
  }

  claim result.is_empty()
    == every placing in placings(credits) { placing.reach.person_id != person_id }

  var found = List<Contribution>(), reach = Reach { person_id, teams: Set(), people: Set() }
  for at, credit in credits {
    invariant reach.person_id == person_id and is_reach_up_to(reach, credits, at)
    invariant every earlier in credits[..at] {
      if earlier.recipient_id == person_id { reach.people.has(earlier.author_id) }
    }

    invariant found.size == reach.people.size
    invariant found.count(it => it.is_new_team) == reach.teams.size
    invariant every it in found {
      it.at < at
        and counts_for(credits, it.at, person_id)
        and it.is_new_team == brings_team(credits, it.at)
    }

    prove counts_for(credits, at, person_id)
      == (credit.recipient_id == person_id and not reach.people.has(credit.author_id))
    if credit.recipient_id != person_id or not reach.people.add(credit.author_id) { continue }
    is_new_team =
      credit.author_team != credit.recipient_team and reach.teams.add(credit.author_team)
    prove is_new_team == brings_team(credits, at)
    found.push(Contribution { at, is_new_team })
  }

  prove every placing in placings(credits) {
    if placing.reach.person_id == person_id {
      reach.people.size == placing.reach.people.size
        and reach.teams.size == placing.reach.teams.size
    }
  } by {
    if placing.reach.person_id == person_id { same_figures(placing.reach, reach, credits) }
  }

  found
}
