// The hat: who has how many tickets in it, when it may be drawn from, and whose ticket comes out.
import time
import ./calendar
import ./calendar { Day }
import ./sheet { Sheet }
import ./weight
import ./weight { Chance, Marks, Tickets }

pub data Entry { key id: Text, name: Text, tickets: Tickets }

pub fn entries(sheet: Sheet) -> List<Entry> {
  sheet.lines.map(line => Entry {
    id: line.id,
    name: line.name,
    tickets: weight.tickets(line.marks),
  })
}

pub fn total(entries: [Entry]) -> Size { entries.sum(entry => Int(entry.tickets)) }

pub fn tickets_of_others(entries: [Entry], id: Str) -> Size {
  total(entries.filter(entry => entry.id != id))
}

pub data Odds { tickets: Tickets, chance: Chance }

// The odds that these tickets have in a hat with `others` more.
pub fn Odds.new(tickets: Tickets, others: Size) -> Odds {
  Odds { tickets, chance: weight.chance(tickets, others) }
}

pub fn odds_of(entries: [Entry], entry: Entry) -> Odds {
  Odds(entry.tickets, tickets_of_others(entries, entry.id))
}

// Returns none if that pupil isn't in the hat.
pub fn odds_in(entries: [Entry], id: Str) -> Odds? {
  odds_of(entries, try entries.first_where(entry => entry.id == id))
}

// Whether these are the odds of a pupil with these marks, in a hat with `others` more tickets.
pub spec fn Odds.follow_from(self, marks: Marks, others: Int) -> Bool {
  @tickets == weight.tickets(marks) and @chance == weight.rounded_chance(@tickets, others)
}

// The tickets are numbered from 0, and dealt out in the order of the list. This finds who has one.
fn holder(entries: [Entry], ticket: Int) -> Size {
  require 0 <= ticket < total(entries)
  claim result < entries.size
  claim total(entries[..result]) <= ticket < total(entries[..result]) + entries[result].tickets

  var dealt = 0
  for at, entry in entries {
    invariant dealt == total(entries[..at]) and dealt <= ticket

    dealt += entry.tickets
    if ticket < dealt { return at }
  }

  panic("every ticket has been dealt")
}

// Each pupil wins on exactly as many numbers as they have tickets: the ones that they were dealt.
pub proof fn every_ticket_wins_for_its_holder(entries: [Entry], at: Size, nth: Size) {
  require at < entries.size and nth < entries[at].tickets
  claim holder(entries, total(entries[..at]) + nth) == at
}

// A result keeps its own copy of the hat, so that nothing that's changed later can alter it. The
// names that it's saved with may go out of date.
pub data Draw { entries: List<Entry>, ticket: Int, drawn_at: Moment }
  where 0 <= ticket < total(entries)

pub fn Draw.winner(self) -> Entry {
  claim result.tickets > 0 and @entries.has(result)

  @entries[holder(@entries, @ticket)]
}

// Whether these are the odds that its winner had in this draw.
pub spec fn Odds.are_winners_in(self, draw: Draw) -> Bool {
  winner = draw.winner()
  others = draw.entries.filter(entry => entry.id != winner.id).sum(entry => Int(entry.tickets))
  @tickets == winner.tickets and @chance == weight.rounded_chance(@tickets, others)
}

// So the winner of a draw is whoever was dealt the ticket that it saved.
pub proof fn a_draw_goes_to_its_holder(draw: Draw, at: Size, nth: Size) {
  require at < draw.entries.size and nth < draw.entries[at].tickets
  require draw.ticket == draw.entries[..at].sum(entry => Int(entry.tickets)) + nth
  claim draw.winner() == draw.entries[at]

  every_ticket_wins_for_its_holder(draw.entries, at, nth)
}

spec fn are_same_but_for_names(one: [Entry], other: [Entry]) -> Bool {
  one.size == other.size and every at in 0..one.size {
    one[at].id == other[at].id and one[at].tickets == other[at].tickets
  }
}

pub spec fn Draw.differs_only_in_names(self, other: Draw) -> Bool {
  @ticket == other.ticket
    and @drawn_at == other.drawn_at
    and are_same_but_for_names(@entries, other.entries)
}

// Whatever anyone is called, even if two swap names, the same child has won.
pub proof fn names_decide_nothing(one: Draw, other: Draw) {
  require one.differs_only_in_names(other)
  claim holder(one.entries, one.ticket) == holder(other.entries, other.ticket)
  claim one.winner().id == other.winner().id

  at = holder(one.entries, one.ticket)
  totals_ignore_names(one.entries[..at], other.entries[..at], "")
  every_ticket_wins_for_its_holder(other.entries, at, one.ticket - total(one.entries[..at]))
}

pub proof fn totals_ignore_names(one: [Entry], other: [Entry], id: Str) {
  require are_same_but_for_names(one, other)
  claim total(one) == total(other) and tickets_of_others(one, id) == tickets_of_others(other, id)

  if one.size > 0 {
    totals_ignore_names(one[..one.size - 1], other[..one.size - 1], id)
  }
}

pub type Obstacle = no_pupils | no_school | too_early | unfinished(List<Day>) | no_tickets

// Returns why this week can't be drawn today, or none if it can.
pub fn obstacle(sheet: Sheet, today: time.Date) -> Obstacle? {
  // A pupil who was never marked would have full weight, so a draw has to wait for every mark.
  spec is_finished = every line in sheet.lines {
    every day: Day {
      sheet.closed_days.has(day) or line.marks[Int(day)] != :unmarked
    }
  }

  spec had_school = any day: Day { not sheet.closed_days.has(day) }
  spec has_tickets = any line in sheet.lines { weight.tickets(line.marks) > 0 }
  claim (result is none)
    == (is_finished
      and had_school
      and has_tickets
      and calendar.has_come(sheet.week, :friday, today))

  claim (result is some(:unfinished(_)))
    == (not is_finished and calendar.has_come(sheet.week, :friday, today))

  proof an_unfinished_day_has_a_blank(sheet)
  if sheet.lines.is_empty() { return :no_pupils }
  if sheet.school_days().is_empty() { return :no_school }
  if not calendar.has_come(sheet.week, :friday, today) { return :too_early }
  if not sheet.unfinished_days().is_empty() { return :unfinished(sheet.unfinished_days()) }
  if total(entries(sheet)) == 0 { return :no_tickets }
  none
}

proof fn an_unfinished_day_has_a_blank(sheet: Sheet) {
  claim if sheet.unfinished_days().first() is some(day) {
    not sheet.closed_days.has(day) and any line in sheet.lines { line.marks[Int(day)] == :unmarked }
  }
}

pub fn Obstacle.message(self) -> Text {
  match self {
    :no_pupils => "Nobody was in the class that week."
    :no_school => "There's no school that week, so there's no draw."
    :too_early => "The draw opens on Friday."
    :unfinished(days) =>
      "Finish the register for {in_words(days)} first, or mark a day as having no school."
    :no_tickets => "Nobody has a ticket, so there's nothing to draw."
  }
}

fn in_words(days: [Day]) -> Text {
  titles = days.map(day => Text(day.title))
  if titles.size < 2 { return titles.join("") }
  "{titles[..titles.size - 1].join(", ")} and {titles[titles.size - 1]}"
}
