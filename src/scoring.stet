// How one month's notes become a ranking. `credits` is always those notes, oldest first.
import ./rows { Credit }

// The other teams and the different people that thanked someone.
pub data Reach { person_id: Text, teams: Set<Text>, people: Set<Text> }

pub data Placing { place: Int, reach: Reach }

spec fn is_repeat(credits: [Credit], at: Int) -> Bool {
  require 0 <= at < credits.size

  any earlier in 0..at {
    credits[earlier].author_id == credits[at].author_id
      and credits[earlier].recipient_id == credits[at].recipient_id
  }
}

// Keeps only the first thanks from each person to each other person.
pub fn without_repeats(credits: [Credit]) -> List<Credit> {
  claim every at in 0..credits.size { is_repeat(credits, at) or result.has(credits[at]) }
  claim every kept in result {
    any at in 0..credits.size { credits[at] == kept and not is_repeat(credits, at) }
  }

  claim has_no_repeats(result)

  var seen = Set<(Text, Text)>(), firsts = List<Credit>()
  for credit in credits {
    if seen.add((credit.author_id, credit.recipient_id)) { firsts.push(credit) }
  }

  firsts
}

spec fn has_no_repeats(credits: [Credit]) -> Bool {
  every at in 0..credits.size { not is_repeat(credits, at) }
}

spec fn is_true_reach(reach: Reach, counted: [Credit]) -> Bool {
  (every id: Text {
    reach.people.has(id) == any credit in counted {
      credit.recipient_id == reach.person_id and credit.author_id == id
    }
  })
    and (every id: Text {
      reach.teams.has(id) == any credit in counted {
        credit.recipient_id == reach.person_id
          and credit.author_team == id
          and credit.recipient_team != id
      }
    })
}

fn reach_of(person_id: Str, counted: [Credit]) -> Reach {
  proved require has_no_repeats(counted)
  claim result.person_id == person_id and is_true_reach(result, counted)
  claim result.teams.size <= result.people.size

  var teams = Set<Text>(), people = Set<Text>()
  for credit in counted {
    if credit.recipient_id != person_id { continue }
    people.add(credit.author_id)
    if credit.author_team != credit.recipient_team { teams.add(credit.author_team) }
  }

  Reach { person_id, teams, people }
}

fn Reach.score(self) -> (Int, Int) { (@teams.size, @people.size) }

spec fn is_wider(a: Reach, b: Reach) -> Bool {
  a.teams.size > b.teams.size or (a.teams.size == b.teams.size and a.people.size > b.people.size)
}

spec fn has_true_places(placed: [Placing]) -> Bool {
  every it in placed {
    it.place == 1 + placed.count(other => is_wider(other.reach, it.reach))
  }
}

// Gives everyone who was thanked their place. Those who tie share one, as in 1, 1, 3.
pub fn placings(credits: [Credit]) -> List<Placing> {
  claim every credit in credits {
    any it in result { it.reach.person_id == credit.recipient_id }
  }

  claim every it in result {
    any credit in credits { credit.recipient_id == it.reach.person_id }
  }

  claim every at in 0..result.size {
    every earlier in 0..at {
      result[earlier].reach.person_id != result[at].reach.person_id
    }
  }

  claim every it in result { is_true_reach(it.reach, without_repeats(credits)) }
  claim has_true_places(result)

  // However often a friend writes or changes teams, they never stand for more than one.
  claim every it in result { it.reach.teams.size <= it.reach.people.size }

  counted = without_repeats(credits)
  thanked = Set.of(credits.map(credit => credit.recipient_id)).keys()
  var reaches = List<Reach>()
  for id in thanked { reaches.push(reach_of(id, counted)) }

  with_places(reaches)
}

fn with_places(reaches: [Reach]) -> List<Placing> {
  claim result.size == reaches.size
  claim every at in 0..reaches.size { identical(result[at].reach, reaches[at]) }
  claim has_true_places(result)

  var placed = List<Placing>()
  for reach in reaches {
    placed.push(Placing { place: 1 + reaches.count(other => other.score() > reach.score()), reach })
  }

  placed
}
