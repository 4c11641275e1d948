// Plays drawn histories on the real server and on a plain list of notes, and compares what they
// show. The model is written from NOTES.md, and calls none of the server's code.
import calls { Edit }
import time { YearMonth }
import server/scenarios { TestClient, kill, move_clock, start }
import ./account { signed_in }
import ./colleagues
import ./flows
import ./main { play }
import ./notes { deleting }
import ./office { Office, Worker, hire }
import ./overlooked
import ./ranking
import ./teams
import ./wall { Card, Filter }

// With so few people and teams, steps often touch the same ones.
const names: List<Text> = ["Ann", "Bo", "Cy", "Di"]
const team_names: List<Text> = ["Design", "Sales", "Support"]

type Who = Int where 0 <= it < 4
type Which = Int where 0 <= it < 3

// A note is picked by how many newer ones there are.
type Step =
  | thank(author: Who, recipient: Who)
  | flood(author: Who, recipient: Who)
  | reword(by: Who, note: Which)
  | delete(by: Who, note: Which)
  | move(Who, Which?)
  | leave_and_return(Who, Which)
  | next_day
  | next_month
  | clock_back_a_month
  | crash

type Steps = List<Step> where it.size <= 16

data Thanks {
  author: Who,
  author_team: Which,
  to: Who,
  to_team: Which,
  day: Int,
  text: Text = "Thanks",
}

// Days count from 2027-03-01, when a scene starts.
data Model { teams: List<Which?> = [0, 0, 1, 2], notes: List<Thanks> = [], day: Int = 0 }

fn month_of(day: Int) -> YearMonth {
  (time.Date { year: 2027, month: 3, day: 1 }.plus_days(day) else panic("too late")).year_month()
}

fn Model.written_in(self, month: YearMonth) -> List<Thanks> {
  @notes.filter(note => month_of(note.day) == month)
}

fn Model.counted_in(self, month: YearMonth) -> List<Thanks> {
  written = @written_in(month)
  var counted = List<Thanks>()
  for author in 0..names.size {
    for to in 0..names.size {
      if written.first_where(it => it.author == author and it.to == to) is some(first) {
        counted.push(first)
      }
    }
  }

  counted
}

// The names of the other teams that thanked someone, and how many people did.
fn Model.reach(self, month: YearMonth, who: Int) -> (List<Text>, Int) {
  own = @counted_in(month).filter(it => it.to == who)
  others = team_names.filter(
    team => own.any(it => team_names[it.author_team] == team and it.author_team != it.to_team)
  )
  (others, own.size)
}

fn Model.place(self, month: YearMonth, who: Int) -> Int {
  reaches = List.filled_by(names.size, other => @reach(month, other))
  1 + reaches.count(it => (it.0.size, it.1) > (reaches[who].0.size, reaches[who].1))
}

fn Model.ranking(self, month: YearMonth) -> List<Text> {
  written = @written_in(month)
  var rows = List<Text>()
  for who, name in names {
    last = written.last_where(it => it.to == who) else continue
    (place, (others, people)) = (@place(month, who), @reach(month, who))
    rows.push("{place} {name} of {team_names[last.to_team]}: {others.join(" ")}, {people}")
  }

  rows.sorted()
}

// The last six months in which someone was thanked, with their place in each.
fn Model.results(self, who: Int) -> List<(YearMonth, Int)> {
  months = Set.of(@notes.filter(it => it.to == who).map(it => month_of(it.day))).keys()
  var latest = months.sorted().reversed()
  latest.truncate(6)
  latest.map(month => (month, @place(month, who)))
}

fn Model.flows(self, month: YearMonth) -> List<(Int, Text)> {
  counted = @counted_in(month)
  var rows = List<(Int, Text)>()
  for helper, helper_name in team_names {
    for helped, helped_name in team_names {
      count = counted.count(it => it.to_team == helper and it.author_team == helped)
      if helper != helped and count > 0 { rows.push((count, "{helper_name} {helped_name}")) }
    }
  }

  rows.sorted_by(row => -row.0)
}

fn Model.waits(self) -> List<(Int, Text)> {
  var rows = List<(Int, Text)>()
  for who, name in names {
    last = @notes.last_where(it => it.to == who)?.day else 0
    if @teams[who] is not none { rows.push((max(0, @day - last), name)) }
  }

  rows.sorted()
}

fn cards_of(reader: TestClient) -> List<Card> {
  var cards = List<Card>(), before = ""
  loop {
    page = reader.send(Server.wall.page(Filter {}, before))
    cards.extend(page.cards)
    before = page.next else return cards
  }
}

fn check_month(model: Model, reader: TestClient, month: YearMonth) {
  found = reader.send(Server.ranking.for_month(month))
  has_earlier = model.notes.any(it => month_of(it.day) < month)
  expect found.period.previous == if has_earlier { month.plus_months(-1) } else { none }
  expect found.period.next == if month < month_of(model.day) { month.plus_months(1) } else { none }

  ranked = found.rows.map(row => {
    others = row.other_teams.map(team => team.name).join(" ")
    "{row.place} {row.person.name} of {row.person.team.name}: {others}, {row.people_count}"
  })

  expect ranked == model.ranking(month)

  diagram = reader.send(Server.flows.for_month(month))
  counted = model.counted_in(month)
  expect diagram.flows.map(it => (it.count, "{it.helper.name} {it.helped.name}"))
    == model.flows(month)
  expect diagram.within_count == counted.count(it => it.author_team == it.to_team)
  expect diagram.repeat_count == model.written_in(month).size - counted.size
}

fn check_screens(model: Model, admin: TestClient, workers: [Worker]) {
  first_day = min(model.day, model.notes.map(it => it.day).min() else 0)
  for month in month_of(min(0, first_day)).through(month_of(model.day)) {
    check_month(model, admin, month)
  }

  for who, worker in workers {
    (asking, results) = (Server.colleagues.profile(worker.id), model.results(who))
    if model.teams[who] is none and results.is_empty() {
      expect admin.send(asking) fails e and e.kind is :not_found
    } else {
      expect admin.send(asking).results.map(it => (it.month, it.place)) == results
    }
  }

  expect cards_of(admin).map(
    it => "{it.author.name} {it.author.team.name} {it.recipient.name} {it.recipient.team.name} {it.text}"
  )
    == model.notes.reversed().map(
      it => "{names[it.author]} {team_names[it.author_team]} {names[it.to]} {team_names[it.to_team]} {it.text}"
    )
  expect admin.send(Server.overlooked.list()).map(it => (it.days, it.person.name)).sorted()
    == model.waits()
}

data Scene { office: Office, workers: List<Worker>, model: Model = Model {} }

fn team_id(office: Office, team: Which) -> Text {
  [office.design, office.sales, office.support][team]
}

fn Scene.thank(edit self, author: Who, to: Who) {
  (client, writing) = (@workers[author].client, Server.notes.write(@workers[to].id, "Thanks"))
  (some(author_team), some(to_team), true) = (
    @model.teams[author],
    @model.teams[to],
    author != to,
  ) else {
    expect client.send(writing) fails e
      and e.kind == if @model.teams[author] is none { :forbidden } else { :invalid }
    return
  }

  // Each step takes a moment, so yesterday's notes are just over 24 hours old.
  if @model.notes.count(it => it.author == author and it.day == @model.day) >= 50 {
    expect client.send(writing) fails e and e.message.starts_with("You've written 50 notes")
    return
  }

  is_repeat = @model.written_in(month_of(@model.day)).any(it => it.author == author and it.to == to)
  expect client.send(writing) == if is_repeat { :repeat } else { :counted }
  @model.notes.push(Thanks { author, author_team, to, to_team, day: @model.day })
}

fn Model.may_change(self, who: Who, at: Int) -> Bool {
  @notes[at].author == who and @teams[who] is not none
}

// The reason to give someone who may not change a note.
fn Model.why_not(self, who: Who) -> Text {
  if @teams[who] is none { "put you on a team" } else { "Only the person who wrote" }
}

fn Scene.reword(edit self, who: Who, newer_count: Int) {
  card = copy cards_of(@office.admin).get(newer_count) else return
  (at, text) = (@model.notes.size - 1 - newer_count, "{card.text}!")
  rewording = Server.notes.reword(card.id, Edit.of(card.text, text))
  if @model.may_change(who, at) {
    expect @workers[who].client.send(rewording) == text
    @model.notes[at].text = text
  } else {
    expect @workers[who].client.send(rewording) fails e
      and e.kind is :forbidden
      and e.message.contains(@model.why_not(who))
  }
}

fn Scene.delete(edit self, who: Who, newer_count: Int) {
  card = copy cards_of(@office.admin).get(newer_count) else return
  at = @model.notes.size - 1 - newer_count
  if not @model.may_change(who, at) {
    expect @workers[who].client.send(deleting(card)) fails e
      and e.kind is :forbidden
      and e.message.contains(@model.why_not(who))
  } else if month_of(@model.notes[at].day) != month_of(@model.day) {
    reason = if @model.notes[at].day < @model.day {
      "ranking is final"
    } else {
      "dated in a later month"
    }

    expect @workers[who].client.send(deleting(card)) fails e
      and e.kind is :invalid
      and e.message.contains(reason)
  } else {
    @workers[who].client.send(deleting(card))
    @model.notes.remove(at)
  }
}

fn Scene.move(edit self, who: Who, to: Which?) {
  from = @model.teams[who]
  @office.admin.send(
    Server.teams.move(
      @workers[who].id,
      from.map(it => team_id(@office, it)),
      to.map(it => team_id(@office, it)),
    )
  )
  @model.teams[who] = to
}

// Everyone signs in again, since their sessions may have ended.
fn Scene.pass_days(edit self, days: Int) {
  move_clock(24h * days)
  @model.day += days
  @office.admin = signed_in("admin")
  for who, name in names { @workers[who].client = signed_in(name.lower_ascii()) }
}

fn play_steps(steps: [Step]) {
  play(() => {
    office = Office()
    workers = [
      hire("Ann", office.design),
      hire("Bo", office.design),
      hire("Cy", office.sales),
      hire("Di", office.support),
    ]
    var scene = Scene { office, workers }

    // Even a short history then has notes to change.
    scene.thank(0, 1)
    scene.thank(2, 1)
    scene.thank(0, 2)
    for step in steps {
      match step {
        :thank(author, to) => scene.thank(author, to)
        :flood(author, to) => for _ in 0..51 { scene.thank(author, to) }
        :reword(who, note) => scene.reword(who, note)
        :delete(who, note) => scene.delete(who, note)
        :move(who, to) => scene.move(who, to)
        :leave_and_return(who, to) => {
          scene.move(who, none)
          scene.move(who, to)
        }
        :next_day => scene.pass_days(1)
        :next_month => scene.pass_days(31)
        :clock_back_a_month => scene.pass_days(-31)
        :crash => {
          kill()
          start([])
        }
      }

      check_screens(scene.model, scene.office.admin, scene.workers)
    }
  })
}

test "the server agrees with a plain list of notes" (steps: Steps) with scenarios {
  set_time_limit(5m)
  play_steps(steps)
}

test "they agree through moves, repeats, a deletion, a new month and a return" with scenarios {
  set_time_limit(2m)
  play_steps([
    :move(0, 2), :move(2, 0), :thank(0, 2), :thank(3, 2), :next_day, :thank(1, 3), :delete(0, 2),
    :thank(0, 2), :next_month, :thank(0, 2), :delete(0, 1), :reword(0, 1), :move(0, none),
    :delete(0, 0), :next_day, :move(0, 1), :crash, :delete(0, 0),
  ])
}

test "they agree over more months than a colleague's page lists, in any order" with scenarios {
  set_time_limit(2m)
  var steps: List<Step> = [:clock_back_a_month, :thank(0, 1), :next_month]
  for _ in 0..5 { steps.extend([:next_month, :thank(3, 1)]) }
  play_steps(steps)
}

test "they agree on the limit, through a deletion, a crash and a clock that comes round again"
    with scenarios {
  set_time_limit(2m)
  play_steps([
    :flood(0, 1), :delete(0, 0), :thank(0, 2), :crash, :thank(0, 3), :clock_back_a_month,
    :thank(0, 3), :delete(0, 1), :next_month, :thank(0, 3), :next_day, :thank(0, 3),
  ])
}
