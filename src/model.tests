// Plays drawn histories on the real server and on a plain list of notes, and compares what they
// show. The model is written from NOTES.md, and calls none of the server's code.
import calls { Edit, Seen }
import time { YearMonth }
import server/scenarios { TestClient, kill, move_clock, start }
import ./colleagues
import ./flows
import ./helpers/accounts { signed_in }
import ./helpers/office { Office, Worker, hire }
import ./helpers/requests { all_cards, hidden_notes, open_reports }
import ./hiding
import ./main { play }
import ./notes { Wording }
import ./overlooked
import ./place_notes
import ./ranking
import ./reports
import ./teams
import ./wall { Filter }

// With so few people and teams, steps often touch the same ones.
const names: List<Text> = ["Ann", "Bo", "Cy", "Di"]
const team_names: List<Text> = ["Design", "Sales", "Support"]

type Who = Int where 0 <= it < 4
const di: Who = 3  // the only manager among them

type Which = Int where 0 <= it < 3

// A note or a report is picked by how many newer ones there are. If a step has nobody to do it, the
// admin does.
type Step =
  | thank(author: Who, recipient: Who)
  | flood(author: Who, recipient: Who)
  | reword(by: Who, note: Which)
  | delete(by: Who, note: Which)
  | report(by: Who, note: Which)
  | report_many(by: Who)
  | dismiss(by: Who?, report: Which)
  | hide(by: Who?, note: Which)
  | restore(by: Who?, note: Which)
  | move(Who, Which?)
  | leave_and_return(Who, Which)
  | next_day
  | next_month
  | clock_back_a_month
  | crash

type Steps = List<Step> where it.size <= 16

// `hidings` has each day on which the note was hidden or restored, and whether it was then hidden.
data Thanks {
  id: Text,
  author: Who,
  author_team: Which,
  to: Who,
  to_team: Which,
  day: Int,
  text: Text = "Thanks",
  hidings: List<(Int, Bool)> = [],
}

fn Thanks.is_hidden(self) -> Bool { @hidings.last()?.1 == true }

// Whatever was done after its month doesn't matter.
fn Thanks.counts_as_deleted(self) -> Bool {
  @hidings.last_where(it => month_of(it.0) <= month_of(@day))?.1 == true
}

fn Thanks.seen(self) -> Seen<Wording> { Seen.of(Wording { id: @id, text: @text }) }

data Complaint { by: Who, note: Thanks }

// Days count from 2027-03-01, when a scene starts.
data Model {
  teams: List<Which?> = [0, 0, 1, 2],
  notes: List<Thanks> = [],
  reports: List<Complaint> = [],
  hiding_order: List<Text> = [],
  day: Int = 0,
}

fn date_of(day: Int) -> time.Date {
  time.Date { year: 2027, month: 3, day: 1 }.plus_days(day) else panic("too late")
}

fn month_of(day: Int) -> YearMonth { date_of(day).year_month() }

fn Model.in_figures(self) -> List<Thanks> { @notes.filter(note => not note.counts_as_deleted()) }
fn Model.on_wall(self) -> List<Thanks> { @notes.filter(note => not note.is_hidden()) }

fn Model.written_in(self, month: YearMonth) -> List<Thanks> {
  @in_figures().filter(note => month_of(note.day) == month)
}

fn Model.counted_in(self, month: YearMonth) -> List<Thanks> {
  written = @written_in(month)
  var counted = List<Thanks>()
  for author in 0..names.size {
    for to in 0..names.size {
      if written.first_where(it => it.author == author and it.to == to) is some(first) {
        counted.push(first)
      }
    }
  }

  counted
}

// The names of the other teams that thanked someone, and how many people did.
fn Model.reach(self, month: YearMonth, who: Int) -> (List<Text>, Int) {
  own = @counted_in(month).filter(it => it.to == who)
  others = team_names.filter(
    team => own.any(it => team_names[it.author_team] == team and it.author_team != it.to_team)
  )
  (others, own.size)
}

fn Model.place(self, month: YearMonth, who: Int) -> Int {
  reaches = List.filled_by(names.size, other => @reach(month, other))
  1 + reaches.count(it => (it.0.size, it.1) > (reaches[who].0.size, reaches[who].1))
}

fn Model.ranking(self, month: YearMonth) -> List<Text> {
  written = @written_in(month)
  var rows = List<Text>()
  for who, name in names {
    last = written.last_where(it => it.to == who) else continue
    (place, (others, people)) = (@place(month, who), @reach(month, who))
    rows.push("{place} {name} of {team_names[last.to_team]}: {others.join(" ")}, {people}")
  }

  rows.sorted()
}

// The notes behind someone's place, as `reader` gets them. If that's none, it's the admin.
fn Model.behind(self, month: YearMonth, who: Int, reader: Int?) -> List<Text> {
  counted = @counted_in(month)
  own = @notes.filter(note => note.to == who and counted.any(it => it.id == note.id))
  own.map(note => {
    first =
      own.first_where(it => it.author_team == note.author_team and it.author_team != it.to_team)
    may_read = not note.is_hidden() or reader is none or reader == di or reader == note.author
    author = "{names[note.author]} {team_names[note.author_team]}"
    words = if may_read { note.text } else { "none" }
    "{author} {date_of(note.day)} {words} {note.is_hidden()} {first?.id == note.id}"
  })
}

// The last six months in which someone was thanked, with their place in each.
fn Model.results(self, who: Int) -> List<(YearMonth, Int)> {
  months = Set.of(@in_figures().filter(it => it.to == who).map(it => month_of(it.day))).keys()
  var latest = months.sorted().reversed()
  latest.truncate(6)
  latest.map(month => (month, @place(month, who)))
}

fn Model.flows(self, month: YearMonth) -> List<(Int, Text)> {
  counted = @counted_in(month)
  var rows = List<(Int, Text)>()
  for helper, helper_name in team_names {
    for helped, helped_name in team_names {
      count = counted.count(it => it.to_team == helper and it.author_team == helped)
      if helper != helped and count > 0 { rows.push((count, "{helper_name} {helped_name}")) }
    }
  }

  rows.sorted_by(row => -row.0)
}

fn Model.waits(self) -> List<(Int, Text)> {
  var rows = List<(Int, Text)>()
  for who, name in names {
    last = @on_wall().last_where(it => it.to == who)?.day else 0
    if @teams[who] is not none { rows.push((max(0, @day - last), name)) }
  }

  rows.sorted()
}

fn check_month(model: Model, reader: TestClient, month: YearMonth) {
  found = reader.send(Server.ranking.for_month(month))
  has_earlier = model.notes.any(it => month_of(it.day) < month)
  expect found.period.previous == if has_earlier { month.plus_months(-1) } else { none }
  expect found.period.next == if month < month_of(model.day) { month.plus_months(1) } else { none }

  ranked = found.rows.map(row => {
    others = row.other_teams.map(team => team.name).join(" ")
    "{row.place} {row.person.name} of {row.person.team.name}: {others}, {row.people_count}"
  })

  expect ranked == model.ranking(month)

  diagram = reader.send(Server.flows.for_month(month))
  has_earlier_figures = model.in_figures().any(it => month_of(it.day) < month)
  expect diagram.period.previous == if has_earlier_figures { month.plus_months(-1) } else { none }
  counted = model.counted_in(month)
  expect diagram.flows.map(it => (it.count, "{it.helper.name} {it.helped.name}"))
    == model.flows(month)
  expect diagram.within_count == counted.count(it => it.author_team == it.to_team)
  expect diagram.repeat_count == model.written_in(month).size - counted.size

  // No note drops out of a finished month without a word.
  shown = diagram.flows.sum(it => it.count) + diagram.within_count + diagram.repeat_count
  missing = model.notes.count(it => month_of(it.day) == month) - shown
  expect found.left_out_count == if month < month_of(model.day) { missing } else { 0 }
}

fn check_lists(
  model: Model,
  reader: TestClient,
  reader_is: Int?,
  workers: [Worker],
  month: YearMonth,
) {
  rows = reader.send(Server.ranking.for_month(month)).rows
  for who, worker in workers {
    entries = reader.send(Server.place_notes.page(worker.id, month)).entries
    listed = entries.map(it => {
      author = "{it.author.name} {it.author.team.name}"
      "{author} {it.written_on} {it.text else "none"} {it.is_hidden} {it.is_new_team}"
    })

    expect listed == model.behind(month, who, reader_is)
    row = rows.first_where(it => it.person.id == worker.id)
    expect entries.size == (row?.people_count else 0)
    expect entries.count(it => it.is_new_team) == (row?.other_teams.size else 0)
  }
}

fn check_screens(model: Model, admin: TestClient, workers: [Worker]) {
  first_day = min(model.day, model.notes.map(it => it.day).min() else 0)
  for month in month_of(min(0, first_day)).through(month_of(model.day)) {
    check_month(model, admin, month)
    check_lists(model, admin, none, workers, month)
    if not model.counted_in(month).any(it => it.is_hidden()) { continue }
    for who, worker in workers {
      if model.may_read(who) { check_lists(model, worker.client, who, workers, month) }
    }
  }

  for who, worker in workers {
    (asking, results) = (Server.colleagues.profile(worker.id), model.results(who))
    if model.teams[who] is none and results.is_empty() and model.on_wall().all(it => it.to != who) {
      expect admin.send(asking) fails e and e.kind is :not_found
    } else {
      expect admin.send(asking).results.map(it => (it.month, it.place)) == results
    }
  }

  expect all_cards(admin).map(
    it => "{it.author.name} {it.author.team.name} {it.recipient.name} {it.recipient.team.name} {it.text}"
  )
    == model.on_wall()
      .reversed()
      .map(
        it => "{names[it.author]} {team_names[it.author_team]} {names[it.to]} {team_names[it.to_team]} {it.text}"
      )
  expect all_cards(admin).filter(it => it.is_uncounted).map(it => it.id)
    == model.on_wall().reversed().filter(it => it.counts_as_deleted()).map(it => it.id)
  expect admin.send(Server.overlooked.list()).map(it => (it.days, it.person.name)).sorted()
    == model.waits()
  check_reports(model, admin, none)
  check_reports(model, workers[di].client, di)
  for who, worker in workers {
    if not model.may_read(who) or model.hiding_order.is_empty() { continue }
    own = all_cards(worker.client, Filter { is_from_me: true })
    expect own.map(it => (it.id, it.hidden_for is not none))
      == model.notes.reversed().filter(it => it.author == who).map(it => (it.id, it.is_hidden()))
  }
}

fn check_reports(model: Model, manager: TestClient, who: Who?) {
  words_today = Map.of(model.notes, it => (it.id, it.text))
  expect open_reports(manager)
      .map(it => (it.reporter, Text(it.reported_text), it.today.map(today => Text(today.text))))
    == model.reports
      .filter(it => it.note.author != who)
      .map(it => (names[it.by], it.note.text, words_today.get(it.note.id).map(text => Text(text))))
  expect hidden_notes(manager).map(it => it.occasion.note_id)
    == model.hiding_order.reversed()
      .filter(id => model.notes.any(it => it.id == id and it.author != who))
}

data Scene { office: Office, workers: List<Worker>, model: Model = Model {} }

fn team_id(office: Office, team: Which) -> Text {
  [office.design, office.sales, office.support][team]
}

fn Scene.thank(edit self, author: Who, to: Who) {
  (client, writing) = (@workers[author].client, Server.notes.write(@workers[to].id, "Thanks"))
  (some(author_team), some(to_team), true) = (
    @model.teams[author],
    @model.teams[to],
    author != to,
  ) else {
    expect client.send(writing) fails e
      and e.kind == if @model.teams[author] is none { :forbidden } else { :invalid }
    return
  }

  // Each step takes a moment, so yesterday's notes are just over 24 hours old.
  if @model.notes.count(it => it.author == author and it.day == @model.day) >= 50 {
    expect client.send(writing) fails e and e.message.starts_with("You've written 50 notes")
    return
  }

  is_repeat = @model.written_in(month_of(@model.day)).any(it => it.author == author and it.to == to)
  expect client.send(writing) == if is_repeat { :repeat } else { :counted }
  id = @workers[author].wall()[0].id
  @model.notes.push(Thanks { id, author, author_team, to, to_team, day: @model.day })
}

fn Model.may_read(self, who: Int) -> Bool { who == di or @teams[who] is not none }

fn Model.pick(self, newer_count: Int) -> Int? {
  if newer_count < @notes.size { @notes.size - 1 - newer_count } else { none }
}

fn Model.may_change(self, who: Who, at: Int) -> Bool { @notes[at].author == who and @may_read(who) }

// The reason to give someone who may not change a note.
fn Model.why_not(self, who: Who) -> Text {
  if not @may_read(who) { "put you on a team" } else { "Only the person who wrote" }
}

fn Scene.reword(edit self, who: Who, newer_count: Int) {
  at = @model.pick(newer_count) else return
  note = copy @model.notes[at]
  text = "{note.text}!"
  rewording = Server.notes.reword(note.id, Edit.of(note.text, text))
  if @model.may_change(who, at) and note.is_hidden() {
    expect @workers[who].client.send(rewording) fails e and e.message.contains("has hidden")
  } else if @model.may_change(who, at) {
    expect @workers[who].client.send(rewording) == text
    @model.notes[at].text = text
  } else {
    expect @workers[who].client.send(rewording) fails e
      and e.kind is :forbidden
      and e.message.contains(@model.why_not(who))
  }
}

fn Scene.delete(edit self, who: Who, newer_count: Int) {
  at = @model.pick(newer_count) else return
  deleting = Server.notes.delete(@model.notes[at].seen())
  if not @model.may_change(who, at) {
    expect @workers[who].client.send(deleting) fails e
      and e.kind is :forbidden
      and e.message.contains(@model.why_not(who))
  } else if @model.notes[at].is_hidden() {
    expect @workers[who].client.send(deleting) fails e and e.message.contains("has hidden")
  } else if month_of(@model.notes[at].day) != month_of(@model.day) {
    reason = if @model.notes[at].day < @model.day {
      "ranking is final"
    } else {
      "dated in a later month"
    }

    expect @workers[who].client.send(deleting) fails e
      and e.kind is :invalid
      and e.message.contains(reason)
  } else {
    @workers[who].client.send(deleting)
    @model.notes.remove(at)
  }
}

fn Scene.is_accepted(self, by: Who?, call: calls.ExportCall<()>) -> Bool {
  status =
    (if by is some(who) { @workers[who].client } else { @office.admin }).post_call(call).status()
  expect status < 500
  status == 200
}

fn may_decide(by: Who?, note: Thanks) -> Bool { by is none or (by == di and note.author != di) }

fn Scene.report(edit self, by: Who, newer_count: Int) {
  note = copy @model.notes[@model.pick(newer_count) else return]
  is_allowed = @model.may_read(by)
    and note.author != by
    and not note.is_hidden()
    and not @model.reports.any(it => it.by == by and it.note.id == note.id)
    and @model.reports.count(it => it.by == by) < 20
  expect @is_accepted(by, Server.reports.add(note.seen(), "Unkind")) == is_allowed
  if is_allowed { @model.reports.push(Complaint { by, note }) }
}

fn Scene.dismiss(edit self, by: Who?, newer_count: Int) {
  at = @model.reports.size - 1 - newer_count
  if at < 0 { return }
  is_allowed = may_decide(by, @model.reports[at].note)
  expect @is_accepted(by, Server.reports.dismiss(open_reports(@office.admin)[at].id)) == is_allowed
  if is_allowed { @model.reports.remove(at) }
}

fn Scene.hide(edit self, by: Who?, newer_count: Int) {
  at = @model.pick(newer_count) else return
  note = copy @model.notes[at]
  is_allowed = may_decide(by, note) and not note.is_hidden()
  expect @is_accepted(by, Server.hiding.hide(note.seen(), "Unkind")) == is_allowed
  if not is_allowed { return }
  @model.notes[at].hidings.push((@model.day, true))
  @model.hiding_order.push(note.id)
  @model.reports.retain(it => it.note.id != note.id)
}

fn Scene.restore(edit self, by: Who?, newer_count: Int) {
  occasion = copy hidden_notes(@office.admin).get(newer_count)?.occasion else return
  at = @model.notes.find_where(it => it.id == occasion.note_id) else panic("it was written")
  is_allowed = may_decide(by, @model.notes[at])
  expect @is_accepted(by, Server.hiding.restore(Seen.of(occasion))) == is_allowed
  if not is_allowed { return }
  @model.notes[at].hidings.push((@model.day, false))
  @model.hiding_order.retain(id => id != occasion.note_id)
}

fn Scene.move(edit self, who: Who, to: Which?) {
  from = @model.teams[who]
  @office.admin.send(
    Server.teams.move(
      @workers[who].id,
      from.map(it => team_id(@office, it)),
      to.map(it => team_id(@office, it)),
    )
  )
  @model.teams[who] = to
}

// Everyone signs in again, since their sessions may have ended.
fn Scene.pass_days(edit self, days: Int) {
  move_clock(24h * days)
  @model.day += days
  @office.admin = signed_in("admin")
  for edit worker in @workers { worker.sign_in_again() }
}

fn play_steps(steps: [Step]) {
  play(() => {
    office = Office()
    manager = hire("Di", office.support, :manager)
    workers = [
      hire("Ann", office.design),
      hire("Bo", office.design),
      hire("Cy", office.sales),
      manager,
    ]
    var scene = Scene { office, workers }

    // Even a short history then has notes to change.
    scene.thank(0, 1)
    scene.thank(2, 1)
    scene.thank(0, 2)
    for step in steps {
      match step {
        :thank(author, to) => scene.thank(author, to)
        :flood(author, to) => for _ in 0..51 { scene.thank(author, to) }
        :reword(who, note) => scene.reword(who, note)
        :delete(who, note) => scene.delete(who, note)
        :report(who, note) => scene.report(who, note)
        :report_many(who) => for note in 0..22 { scene.report(who, note) }
        :dismiss(who, report) => scene.dismiss(who, report)
        :hide(who, note) => scene.hide(who, note)
        :restore(who, note) => scene.restore(who, note)
        :move(who, to) => scene.move(who, to)
        :leave_and_return(who, to) => {
          scene.move(who, none)
          scene.move(who, to)
        }
        :next_day => scene.pass_days(1)
        :next_month => scene.pass_days(31)
        :clock_back_a_month => scene.pass_days(-31)
        :crash => {
          kill()
          start([])
        }
      }

      check_screens(scene.model, scene.office.admin, scene.workers)
    }
  })
}

test "the server agrees with a plain list of notes" (steps: Steps) with scenarios {
  set_time_limit(5m)
  play_steps(steps)
}

test "the server matches the model through moves, repeats, a deletion, a new month and a return"
    with scenarios {
  set_time_limit(2m)
  play_steps([
    :move(0, 2), :move(2, 0), :thank(0, 2), :thank(3, 2), :next_day, :thank(1, 3), :delete(0, 2),
    :thank(0, 2), :next_month, :thank(0, 2), :delete(0, 1), :reword(0, 1), :move(0, none),
    :delete(0, 0), :next_day, :move(0, 1), :crash, :delete(0, 0),
  ])
}

test "the server matches the model over more months than a colleague's page lists, in any order"
    with scenarios {
  set_time_limit(2m)
  var steps: List<Step> = [:clock_back_a_month, :thank(0, 1), :next_month]
  for _ in 0..5 { steps.extend([:next_month, :thank(3, 1)]) }
  play_steps(steps)
}

test "the server matches the model at 50 notes, through a deletion, a crash and a clock set back"
    with scenarios {
  set_time_limit(2m)
  play_steps([
    :flood(0, 1), :delete(0, 0), :thank(0, 2), :crash, :thank(0, 3), :clock_back_a_month,
    :thank(0, 3), :delete(0, 1), :next_month, :thank(0, 3), :next_day, :thank(0, 3),
  ])
}

test "the server matches the model on reports and hidden notes, before and after a month ends"
    with scenarios {
  set_time_limit(2m)
  play_steps([
    :thank(3, 1), :report(1, 0), :report(1, 0), :report(2, 1), :dismiss(3, 1), :hide(3, 0),
    :hide(none, 0), :restore(3, 0), :reword(3, 0), :delete(3, 0), :reword(0, 1), :delete(0, 1),
    :dismiss(3, 0), :hide(3, 1), :thank(2, 1), :crash, :next_month, :restore(none, 1), :hide(3, 0),
    :move(1, none), :clock_back_a_month, :restore(3, 0), :hide(none, 1), :restore(none, 0),
    :next_month,
  ])
}

test "the server matches the model at 20 reports, through a deletion, a hiding and a new month"
    with scenarios {
  set_time_limit(2m)
  play_steps([
    :flood(0, 1), :report_many(2), :report_many(3), :delete(0, 0), :thank(1, 0), :report(2, 0),
    :hide(3, 1), :report(2, 0), :restore(3, 0), :report(2, 1), :next_month, :report(2, 1),
    :dismiss(3, 0), :report(2, 1),
  ])
}

test "the server matches the model when a month's only notes are hidden, even from an earlier month"
    with scenarios {
  set_time_limit(2m)
  play_steps([
    :hide(3, 0), :clock_back_a_month, :hide(3, 1), :next_month, :hide(3, 2), :move(2, none),
    :next_month, :restore(3, 2),
  ])
}
