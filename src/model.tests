// Runs generated weeks on the real server and on a plain model of NOTES.md, and compares what the
// teacher and every pupil are sent after each step. The model shares no code with the server.
import calls
import server/scenarios { TestClient, kill, start }
import ../share/calendar { Day }
import ../share/hat { Odds }
import ../share/weight { Mark }
import ./absences
import ./draws
import ./helpers {
  as_pupil, class_of, dates, drawing, first_week, listed, march, notes_of, skip_days,
}
import ./main { play }
import ./notes
import ./pupil_week
import ./pupils
import ./register { Square }

type Name = ann | bo | cy  // The steps know each child by the name that they joined with.
type NewName = al | ann | bo | cy | zoe
type Offset = Int where -1 <= it <= 2  // in weeks from the current one
type Days = Int where 1 <= it <= 4
type Start = Int where -12 <= it <= 6  // in days from today
type Length = Int where 0 <= it <= 12  // A note of no days ends before it starts.

type Step =
  | join_or_leave(Name)
  | rename(Name, NewName)
  | mark(Name, Offset, Day, Mark)
  | fill(Offset, Day)
  | close(Offset, Day, Bool)
  | record_note(Name, Start, Length)
  | change_note(u8, Start, Length)
  | withdraw_note(u8)
  | draw(Offset)
  | finish_and_draw(Offset)
  | wait(Days)
  | restart

type Steps = List<Step> where it.size <= 12

data Child { id: Text, client: TestClient, first_week: Int }
data Drawn { tickets: List<(Text, Int)>, winner_id: Text }
data Letter { child: Name, first: Int, last: Int, reason: Text }  // No two have the same reason.

// Day 0 is the scene's first Monday.
type Model {
  today: Int,
  children: Map<Name, Child> = Map(),
  names: Map<Text, Text> = Map(),  // by id, for everyone who has ever been in the class
  marks: Map<(Text, Int, Day), Mark> = Map(),
  closed: Map<(Int, Day), Bool> = Map(),
  draws: Map<Int, Drawn> = Map(),
  letters: List<Letter> = [],  // the absence notes
  letter_count: Int = 0,
}

fn Model.week(self, offset: Int) -> Int { first_week + @today / 7 + offset }

fn Model.has_come(self, week: Int, day: Day) -> Bool {
  (week - first_week) * 7 + Int(day) <= @today
}

fn Model.is_closed(self, week: Int, day: Day) -> Bool { @closed.get((week, day)) == true }

fn Model.class(self, week: Int) -> List<Name> {
  Name.all
    .filter(name => @children.get(name) is some(child) and child.first_week <= week)
    .sorted_by(name => @called(@child(name).id))
}

fn Model.called(self, id: Str) -> Text { @names.get(id) else panic("never in the class") }

fn Model.child(self, name: Name) -> Child { @children.get(name) else panic("not in the class") }

fn Model.marks_by_hand(self, name: Name, week: Int) -> List<Mark> {
  Day.all.map(day => if @is_closed(week, day) {
    Mark.unmarked
  } else {
    @marks.get((@child(name).id, week, day)) else :unmarked
  })
}

fn Model.marks_of(self, name: Name, week: Int) -> List<Mark> {
  var marks = @marks_by_hand(name, week)
  for letter in @letters {
    for number in letter.first..=letter.last {
      day = Day.all.get(number % 7) else continue
      if letter.child != name or first_week + number / 7 != week { continue }
      if marks[Int(day)] != :present and not @is_closed(week, day) { marks[Int(day)] = :excused }
    }
  }

  marks
}

fn Model.hat(self, week: Int) -> List<(Text, Int)> {
  @class(week).map(name => {
    marks = @marks_of(name, week)
    (came, missed) = (marks.count(it => it is :present), marks.count(it => it is :absent))
    (@child(name).id, if missed == 0 { 60 } else { 60 * came / (came + missed) })
  })
}

fn Model.may_mark(self, week: Int, day: Day, mark: Mark) -> Bool {
  week <= @week(1)
    and not @is_closed(week, day)
    and (@has_come(week, day) or mark is :excused | :unmarked)
}

fn Model.may_draw(self, week: Int) -> Bool {
  open = Day.all.filter(day => not @is_closed(week, day))
  is_finished =
    @class(week).all(name => open.all(day => @marks_of(name, week)[Int(day)] != :unmarked))
  @has_come(week, :friday)
    and not open.is_empty()
    and is_finished
    and @hat(week).any(it => it.1 > 0)
}

// The last week that has ended with a mark still standing, if it could yet be drawn.
fn Model.forgotten_week(self) -> Int? {
  marked = @marks.keys().filter(key => {
    @marks.get(key) != :unmarked and @children.any((_, child) => child.id == key.0)
  })

  week = try marked.map(key => key.1).filter(week => week < @week(0)).max()
  has_blanks = @class(week).any(name => {
    Day.all.any(day => not @is_closed(week, day) and @marks_of(name, week)[Int(day)] is :unmarked)
  })

  if not @draws.has(week) and (has_blanks or @may_draw(week)) { week } else { none }
}

// No chance in a class of three is near enough to 0% or 100% to be rounded to it.
fn odds_in(hat: [(Text, Int)], id: Str) -> Odds? {
  tickets = (try hat.first_where(it => it.0 == id)).1
  share = if tickets == 0 { 0.0 } else { F64(tickets * 1_000) / F64(hat.sum(it => it.1)) }
  Odds { tickets, chance: share.round().to_int_clamped(0, 1_000) }
}

fn is_accepted<T: Owned>(client: TestClient, call: calls.ExportCall<T>) -> Bool {
  _ = client.send(call) catch refusal {
    expect refusal.kind is :invalid
    return false
  }

  true
}

fn Model.take_step(edit self, staff: TestClient, step: Step) {
  match step {
    :join_or_leave(name) => if @children.swap_remove(name) is some(child) {
      staff.send(Server.pupils.remove(child.id))
      @letters.retain(letter => letter.child != name)
    } else if @children.any((_, other) => @called(other.id) == name.name) {
      expect not is_accepted(staff, Server.pupils.add(name.name))
    } else {
      staff.send(Server.pupils.add(name.name))
      (id, client) = (listed(staff, name.name).id, as_pupil(staff, name.name))
      @children[name] = Child { id, client, first_week: @week(Int(@today % 7 > 4)) }
      @names[id] = name.name
    }
    :rename(name, new_name) => if @children.has(name) {
      id = @child(name).id
      is_free = @children.all((_, other) => other.id == id or @called(other.id) != new_name.name)
      expect is_accepted(staff, Server.pupils.rename(id, calls.Edit.of(@called(id), new_name.name)))
        == is_free
      if is_free { @names[id] = new_name.name }
    }
    :mark(name, offset, day, mark) => if @children.has(name) {
      (week, pupil_id) = (@week(offset), @child(name).id)
      is_allowed = @class(week).has(name) and @may_mark(week, day, mark)
      expect is_accepted(staff, Server.register.set_mark(Square { pupil_id, week, day }, mark))
        == is_allowed
      if is_allowed { @marks[(pupil_id, week, day)] = mark }
    }
    :fill(offset, day) => @fill(staff, @week(offset), day)
    :close(offset, day, is_closed) => {
      expect is_accepted(staff, Server.register.set_closed(@week(offset), day, is_closed))
        == (offset <= 1)
      if offset <= 1 { @closed[(@week(offset), day)] = is_closed }
    }
    :record_note(name, from, length) => if @children.has(name) {
      @write_note(staff, name, none, some((from, length)))
    }
    :change_note(nth, from, length) => if not @letters.is_empty() {
      letter = copy @letters[Int(nth) % @letters.size]
      @write_note(staff, letter.child, letter.reason, some((from, length)))
    }
    :withdraw_note(nth) => if not @letters.is_empty() {
      letter = copy @letters[Int(nth) % @letters.size]
      @write_note(staff, letter.child, letter.reason, none)
    }
    :draw(offset) => @draw(staff, @week(min(offset, 1)))
    :finish_and_draw(offset) => {
      for day in Day.all { @fill(staff, @week(offset), day) }
      @draw(staff, @week(min(offset, 1)))
    }
    // A session lasts for 30 days.
    :wait(days) => if @today + days < 30 {
      skip_days(days)
      @today += days
    }
    :restart => {
      kill()
      start([])
    }
  }
}

// Puts a note with this span, if any, in place of the one with this reason, if any.
fn Model.write_note(edit self, staff: TestClient, name: Name, replaced: Text?, span: (Int, Int)?) {
  @letter_count += 1
  (from, length) = span else (0, 1)
  letter = Letter {
    child: name,
    first: @today + from,
    last: @today + from + length - 1,
    reason: "Note {@letter_count}",
  }

  details = dates(letter.first + 1, letter.last + 1, reason: letter.reason)
  call = match notes_of(staff).first_where(it => it.reason == replaced) {
    none => Server.notes.record(@child(name).id, details)
    some(saved) if span is none => Server.notes.withdraw(calls.Seen.of(saved))
    some(saved) => Server.notes.change(calls.Seen.of(saved), details)
  }

  is_early = letter.first < (@child(name).first_week - first_week) * 7
  if span is not none and (is_early or length == 0) {
    expect not is_accepted(staff, call)
    return
  }

  was = copy self
  @letters.retain(it => it.reason != replaced)
  if span is not none { @letters.push(letter) }
  expect staff.send(call).map(week => Int(week))
    == @draws.keys().sorted().filter(week => @marks_of(name, week) != was.marks_of(name, week))
}

fn Model.fill(edit self, staff: TestClient, week: Int, day: Day) {
  is_allowed = @may_mark(week, day, :present)
  expect is_accepted(staff, Server.register.mark_rest_present(week, day)) == is_allowed
  for name in @class(week) {
    if is_allowed and @marks_of(name, week)[Int(day)] is :unmarked {
      @marks[(@child(name).id, week, day)] = :present
    }
  }
}

// The server chooses a number, and the model looks that up among tickets that are laid in a row.
fn Model.draw(edit self, staff: TestClient, week: Int) {
  expect is_accepted(staff, drawing(staff, week: week)) == (@draws.has(week) or @may_draw(week))
  if @draws.has(week) or not @may_draw(week) { return }
  tickets = @hat(week)
  var holders = List<Name>()
  for at, name in @class(week) { holders.grow_by(tickets[at].1, name) }
  winner =
    holders[staff.send(Server.register.of_week(week)).outcome?.ticket else panic("not drawn")]
  @draws[week] = Drawn { tickets, winner_id: @child(winner).id }
}

fn Model.compare(self, staff: TestClient, week: Int) {
  drawn = @draws.get(week)
  shown = staff.send(Server.register.of_week(week))
  expect shown.sheet.lines.map(line => line.name)
    == @class(week).map(name => @called(@child(name).id))
  expect shown.forgotten_week.map(it => Int(it)) == @forgotten_week()
  expect shown.outcome?.winner.id == drawn?.winner_id
  expect shown.outcome?.entries.map(entry => (entry.id, Int(entry.tickets))) == drawn?.tickets
  expect shown.outcome?.entries.map(entry => entry.name) == drawn?.tickets.map(it => @called(it.0))
  winner_name = drawn.map(it => @called(it.winner_id))
  expect shown.outcome?.winner.name == winner_name

  for at, name in @class(week) {
    child = @child(name)
    own = child.client.send(Server.pupil_week.mine(week)).standing
    expect own.marks[..] == @marks_of(name, week) and own.marks == shown.sheet.lines[at].marks
    expect shown.sheet.lines[at].by_hand[..] == @marks_by_hand(name, week)
    has_no_hat = drawn is none and Day.all.all(day => @is_closed(week, day))
    expect own.odds
      == if has_no_hat { none } else { odds_in(drawn?.tickets else @hat(week), child.id) }
    expect own.verdict?.winner_name == winner_name
    if drawn is some(result) {
      expect own.verdict?.is_mine == (result.winner_id == child.id)
    }
  }
}

fn Model.compare_winners(self, staff: TestClient) {
  newest_first = @draws.keys().sorted().reversed()
  expect wins_sent_to(staff) == newest_first.map(week => @win(week, _ => true))
  for _, child in @children {
    weeks = newest_first.filter(week => week >= child.first_week)
    expect wins_sent_to(child.client) == weeks.map(week => @win(week, id => id == child.id))
  }
}

fn wins_sent_to(reader: TestClient) -> List<(Int, Text, Odds?)> {
  reader.send(Server.draws.winners()).map(win => (Int(win.week), win.name, win.odds))
}

fn Model.win(self, week: Int, may_see_odds_of: fn(Str) -> Bool) -> (Int, Text, Odds?) {
  drawn = @draws.get(week) else panic("not drawn")
  id = drawn.winner_id
  (week, @called(id), if may_see_odds_of(id) { odds_in(drawn.tickets, id) } else { none })
}

fn Model.compare_absences(self, staff: TestClient) {
  var owed = List<(Text, Text)>()
  for number in 0..=@today {
    (week, day) = (first_week + number / 7, Day.all.get(number % 7) else continue)
    for name in @class(week) {
      if @draws.has(week) or @marks_of(name, week)[Int(day)] != :absent { continue }
      owed.push(("{march(number + 1)}", @called(@child(name).id)))
    }
  }

  expect staff.send(Server.absences.absent_days()).map(it => ("{it.date}", it.name)) == owed

  // Two of one child's notes may tie, so the order is compared apart from which note is which.
  shown = staff.send(Server.absences.all_notes())
  expect shown
      .map(it => "{it.name} {it.note.first} {it.note.last} {it.note.reason else ""}")
      .sorted()
    == @letters
      .map(it => {
        "{@called(@child(it.child).id)} {march(it.first + 1)} {march(it.last + 1)} {it.reason}"
      })
      .sorted()
  places = shown.map(it => {
    letter = @letters.first_where(own => own.reason == it.note.reason) else panic("not recorded")
    if letter.last < @today { (1, -letter.last, it.name) } else { (0, letter.first, it.name) }
  })

  expect places == places.sorted()
}

// Ann and Bo join on Monday, and the steps begin on Friday. Returns how many weeks were drawn.
fn compare_with_model(steps: [Step]) -> Size {
  var model = Model { today: 0 }
  staff = class_of([])
  opening: [Step] = [
    :join_or_leave(:bo), :join_or_leave(:ann), :wait(4), :mark(:bo, 0, :monday, :absent),
  ]
  for step in opening { model.take_step(staff, step) }
  for step in steps {
    model.take_step(staff, step)
    for offset in -1..=1 { model.compare(staff, model.week(offset)) }
    model.compare_winners(staff)
    model.compare_absences(staff)
  }

  model.draws.size
}

test "the server agrees with a plain model" (steps: Steps) with scenarios {
  set_time_limit(5m)
  play(() => { _ = compare_with_model(steps) })
}

type Change = join_or_leave(Name) | rename(Name, NewName) | draw_next_week | restart
type Changes = List<Change> where it.size <= 12

// Few lists of steps draw a week and then rename or remove its winner, so these do little else.
test "the model agrees as pupils are renamed and removed between draws" (changes: Changes)
    with scenarios {
  set_time_limit(5m)
  var steps: List<Step> = [:finish_and_draw(0)]
  for change in changes {
    match change {
      :join_or_leave(name) => steps.push(:join_or_leave(name))
      :rename(name, new_name) => steps.push(:rename(name, new_name))
      :draw_next_week => steps.extend([:wait(3), :wait(4), :finish_and_draw(0)])
      :restart => steps.push(:restart)
    }
  }

  play(() => { expect compare_with_model(steps) >= 1 })
}

type Overlap =
  | record(Name, Start, Length)
  | change(u8, Start, Length)
  | withdraw(u8)
  | mark(Name, Day, Mark)
  | close(Day)

type Overlaps = List<Overlap> where it.size <= 10

// Few lists of steps lay one note over another, or over a drawn week, so these do little else.
test "the model agrees as notes come and go over a drawn week and an open one" (overlaps: Overlaps)
    with scenarios {
  set_time_limit(5m)
  var steps: List<Step> = [
    :mark(:ann, 0, :thursday, :absent), :finish_and_draw(0), :wait(3), :wait(2),
    :mark(:ann, 0, :monday, :absent), :record_note(:ann, -6, 7),
  ]
  for overlap in overlaps {
    steps.push(match overlap {
      :record(name, from, length) => :record_note(name, from, length)
      :change(nth, from, length) => :change_note(nth, from, length)
      :withdraw(nth) => :withdraw_note(nth)
      :mark(name, day, mark) => :mark(name, 0, day, mark)
      :close(day) => :close(-1, day, true)
    })
  }

  steps.extend([:wait(2), :finish_and_draw(0)])
  play(() => { expect compare_with_model(steps) >= 1 })
}

type Marking = mark(Name, Offset, Mark) | take_back(Name, Offset) | next_week | draw_last_week
type Markings = List<Marking> where it.size <= 8

// Few lists of steps take back all of a week's marks and then let it end, so these do little else.
test "the model agrees about a forgotten week as marks are taken back" (markings: Markings)
    with scenarios {
  set_time_limit(5m)
  var steps = List<Step>()
  for marking in markings + [:next_week, :next_week] {
    match marking {
      :mark(name, offset, mark) => steps.push(:mark(name, offset, :monday, mark))
      :take_back(name, offset) => {
        steps.extend([
          :mark(name, offset, :monday, :excused),
          :mark(name, offset, :monday, :unmarked),
        ])
      }
      :next_week => steps.extend([:wait(3), :wait(4)])
      :draw_last_week => steps.push(:finish_and_draw(-1))
    }
  }

  play(() => { _ = compare_with_model(steps) })
}

test "the model agrees over three weeks with corrections, a leaver and a late draw" with scenarios {
  play(() => {
    expect compare_with_model([
      :mark(:ann, 1, :tuesday, :excused), :draw(0), :close(0, :tuesday, true), :finish_and_draw(0),
      :mark(:ann, 0, :friday, :absent), :join_or_leave(:cy), :draw(0), :wait(1),
      :join_or_leave(:ann), :join_or_leave(:ann), :wait(2), :mark(:cy, 0, :monday, :absent),
      :close(-1, :tuesday, false), :restart, :wait(4), :mark(:ann, 0, :wednesday, :excused),
      :wait(3), :finish_and_draw(0), :finish_and_draw(-1), :wait(4), :finish_and_draw(0),
    ]) == 3
  })
}
