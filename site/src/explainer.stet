// How the draw works, with a made-up week to play with. It's on the front page too.
import ../../share/calendar { Day }
import ../../share/weight
import ../../share/weight { Mark, from_letters, full_weight }
import ./charts { TicketGrid }
import ./layout { Headline, MemberLayout }
import ./squares { Legend, Square, Strip }
import ./words

view RulesScreen() at "/rules" in MemberLayout {
  <title>"How it works"</title>
  <Introduction/>
  <Explainer/>
  <div class="halves">
    <section>
      <h2>"One ticket wins"</h2>
      <p>
        "On Friday everyone's tickets go in one hat, and the computer picks one at random. Each is as likely as any other."
      </p>
    </section>
    <section>
      <h2>"One note covers an illness"</h2>
      <p>
        "Once your teacher records an absence note, every school day that you miss from its first date to its last is excused, and a day on which you come still counts as present."
      </p>
    </section>
  </div>
  <div class="halves">
    <section>
      <h2>"The result is final"</h2>
      <p>
        "A week is drawn once. Marks can be corrected afterward, but the winner stays the winner."
      </p>
    </section>
    <section>
      <h2>"Your week is yours"</h2>
      <p>
        "Only you and your teachers are shown your marks and your chance. The class is told just the winner's name. Everyone shares one hat, so your chance moves when a classmate's tickets do, and someone watching closely could work out a mark from that."
      </p>
    </section>
  </div>
}

pub view Introduction() {
  <Headline
    kicker="How it works"
    deck="Everyone starts Monday with {full_weight} tickets. Come on three of the four days that you could have come, and you keep three quarters of them. Excused days aren't counted at all."
  >
    "One bout of flu won't put you out of the running"
  </Headline>
}

const examples: [(Str, Str)] = [
  ("Came every day", "PPPPP"),
  ("Had the flu all week", "EEEEE"),
  ("Saw the dentist", "PPEPP"),
  ("Skipped a day", "PPPAP"),
  ("Skipped three", "AAPAP"),
]

pub view Explainer() {
  <div class="halves">
    <section>
      <h2>"One week, five pupils"</h2>
      <ul class="examples">
        for (story, letters) in examples key story {
          tickets = weight.tickets(from_letters(letters))
          <li>
            <span>{story}</span>
            <Strip marks={from_letters(letters)}/>
            <b>{words.ticket_count(tickets)}</b>
          </li>
        }
      </ul>
      <Legend/>
    </section>
    <TryIt/>
  </div>
}

table next_mark(mark: Mark) -> Mark {
  :present => :absent
  :absent  => :excused
  else     => :present
}

view TryIt() {
  var marks = from_letters("PAEPP")
  live tickets = weight.tickets(@marks)

  <section class="try-it">
    <h2>"Try it: press a day to change it"</h2>
    <div class="buttons">
      for day in Day.all key day {
        mark = @marks[Int(day)]
        <button
          class="plain"
          aria-label="{day.title}: {mark.title}"
          on.click={@marks[Int(day)] = next_mark(@marks[Int(day)])}
        >
          <Square mark={mark}/>
          <span>{mark.title}</span>
        </button>
      }
    </div>
    <TicketGrid tickets={@tickets}/>
    <p role="status">
      <b>"{words.ticket_count(@tickets)}"</b>
      if weight.days_possible(@marks) == 0 {
        ", because excused days cost nothing."
      } else {
        ", for coming on {weight.days_came(@marks)} of {weight.days_possible(@marks).with_noun("day", "days")}."
      }
    </p>
  </section>
}
