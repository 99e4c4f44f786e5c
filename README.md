# The Friday Draw

A weekly class lottery in which turning up improves a pupil's chances and excused days cost nothing. The teacher takes the register each morning and draws on Friday, on a screen that the class can watch. On **Absences** she excuses a whole illness with one note, and sees who still owes one. Each pupil signs in to their own week: five annotated squares, their chance, and a chart of what tomorrow could do to it. **Winners** has a stub for each week, on which staff and that winner also see the tickets and chance that it was won with.

    ADMIN_EMAIL=you@example.com ADMIN_PASSWORD='three long words' stet run --watch

Open http://127.0.0.1:8081 and sign in with those. Name the class, and then paste in your pupils or press **Load a sample class**, which has a week that's ready to draw. To see a pupil's side, choose their name on the register, or sign in with one of the slips from **Class**. `stet run --watch` and the tests need Node 22.15 or later, and some tests need Chromium.

No mail is sent. A teacher hands out the slips for choosing a password, so she could sign in as a pupil. Any teacher can remove another.

[NOTES.md](NOTES.md) has the rules.

## Limits
- A chance can give away a classmate's mark and the size of the class.
- Staff's Winners page has every winner's tickets, so showing it to the class tells them who had an unexcused absence.
- Letters of different alphabets that only look alike, such as a Latin and a Cyrillic A, still tell names apart.
- Only the draw's screen withholds other pages' messages. One that's still waiting, such as a note's late refusal, shows on the next page that she opens, even Winners.
- A username comes from the word after a name's first comma, if there is one. So "Smith, Ann" gets "ann", but "Dee Lee, Jr." gets "jr".
- The register and the class list show only the first 500 pupils.
- The register's reminder of an undrawn week counts a mark on a day that was later closed. So a week that has an excuse in it, and is then all marked "No school", can hide an earlier week that was forgotten.
- The "latest" winner is that of the latest week, even if an earlier week was drawn afterward.
- A winner called "You" gives classmates the headline "You won the draw".
- A screen that's refused to someone who is signed in has the masthead twice.
- A teacher can bring Friday forward by changing the time zone.
- A removed teacher keeps any other account that she opened with a slip, until that pupil gets a new slip or that adult is removed.
- Someone guessing a teacher's password on the school's network can delay her signing in there.

## What's proved, and what's tested
**Proved** by `stet prove`, for calls that don't panic. The proofs are about the server's functions, so they stop short of sign-in, the JSON and the page. They take Stet's store on trust, and that its random numbers are equally likely. Two dates that they rely on are only tested: today's date in the school's time zone, and the week in which a new pupil starts.

Tickets:
- A pupil's tickets for a week are exactly 60 times their days present, divided by their days present or absent. An excused day gives the same weight as a day with no mark, and no less than an absence, and a week of them gives full weight.
- A week's register has each pupil who had joined by then, once, with their own marks for that week, less any closed days. No other week's marks or draw come into it, so every Monday starts fresh.
- A blank or absent day counts as excused just when one of that pupil's notes covers it. The register also gives the mark that staff made.
- Marking a square changes that square alone, marking the rest present fills only blanks that no note covers, and closing a day touches no mark. Each is accepted just when NOTES.md allows it. Nobody can be marked present or absent ahead of the day.

Absence notes:
- Recording, changing or withdrawing a note changes only that note, and never a mark or a draw. Each is accepted just when NOTES.md allows it, so a note that has changed since the teacher saw it can't be changed or withdrawn. Refusing a long reason is only tested.
- Recording or lengthening a note never lowers that pupil's tickets in any week. No note changes a classmate's squares, so none changes their tickets.
- When she records, changes or withdraws a note, the teacher is sent just the drawn weeks in which that pupil's squares changed.
- Removing a pupil deletes their notes, and nobody else's.
- The list of notes has no reasons unless it's for a teacher. That a substitute's other replies have none is only tested, and so is what's on the two lists of the Absences page.

The draw:
- Only a week that had school, and whose register is finished, is drawn. Its hat holds the tickets from that register, and one random number picks among all of them.
- Each pupil wins on as many numbers as they have tickets, so one with none never wins. The register, a pupil's week and the list of winners all name that ticket's holder. A pupil's list has every draw from their first week on.
- The list of winners gives staff each winner's tickets and chance, and gives a pupil those of their own wins and of no other. They come from the saved draw alone, so nothing later changes them, and neither is ever zero. Their wording on the stub is only tested.
- A draw touches no mark, and a second click changes nothing. A week that's ready is drawn, unless the check for an out-of-date screen refuses it. That check is only tested.
- Nothing changes a draw, and only clearing the sample removes one. A class that has pupils or draws never becomes the sample. That real pupils can't be added to the sample, where clearing it would delete their draws, is only tested.
- The register's reminder is for the last ended week in which a mark still stands, just when that week is undrawn and either ready or unfinished. So it never names a week with no marks, and no such week hides a forgotten one. Showing it on the page is only tested.
- No week is drawn before its Friday, and weeks and their days fall on the right dates.

Names:
- The register, a pupil's week and the list of winners give a past draw's pupils their current names. A leaver has the name that was kept for them, or else the one that they were drawn with.
- A rename changes that pupil's name and nothing else, so every past draw has the same winner, tickets and odds. That it saves the name that was typed is only tested.
- Removing a pupil changes no draw, and no name that a draw shows. A leaver's kept name never changes, and only clearing the sample deletes it.
- A sample pupil's name never changes, and clearing the sample leaves none of its pupils behind.

A pupil's week:
- It has their own marks, and the tickets and chance that follow from them. Once the week is drawn, those odds come from the saved draw alone. An undrawn week with no school has none.
- A chance is rounded to the nearest tenth of a percent, except that it's 0% only with no tickets, and 100% only with all of them.
- The chart is about the day that NOTES.md says. Each of its three figures is what the pupil will be sent once that day is marked so, if nothing else changes. Coming is never worse than being excused, nor that than being absent.

What a pupil can learn from their week:
- What they're sent, or why it's refused, depends only on the facts below. This covers their week (`pupil_week.mine`) and no other reply, and says nothing of timing.
  - Always: today's date, the class's settings and closed days, and their own name, first week and squares. A square doesn't say whether a note excused it, or why.
  - Before the draw: their rounded chance, now and with one more day marked.
  - After the draw: their tickets and chance in it, the winner's current name, and whether it's them.
- So they aren't sent a winner's earlier name, another classmate's name, the hat's total or the size of the class. Once a week is drawn, a classmate's correction or leaving doesn't show in it. But a chance still gives hints, as Limits says.

Roles:
- Only staff change marks or draw, and only a teacher changes the class list, the notes or the settings.
- Only a teacher makes a slip, invites an adult, resets a pupil's password or removes an account. Each slip's maker is recorded. That it stops working once they're removed is only tested.
- A pupil is refused a classmate's week. That they're refused the register, the class list and Absences is only tested.

**Checked on every change,** by src/rules.stet, so that new code can't get round them: no pupil is given a classmate's name, and a draw's hat is the finished register as that change leaves it. Rows that another release saved aren't checked. The compiler checks that only the functions listed in src/main.stet can open saved marks, notes and draws, make a slip, give a role, reset a password or remove an account.

**Only tested:**
- That a pupil's other replies tell them nothing more, and exactly which fields they're sent.
- Signing in, how long a slip lasts, which names are accepted, usernames, what else removing a pupil deletes, and the order of each list.
- Two people at once, stale screens, lost replies and crashes. The gate tries each race in only about a dozen orders.
- Everything that the page shows, including that the draw's screen gives no marks or notes away, that the register keeps her place, and what can be seen without scrolling. src/draw_page.tests generates unfinished business, bad networks and ways of leaving a page, and checks every line of that screen afterward.

src/model.tests also runs generated weeks and notes through the whole server, and compares its answers with a plain model's.

## Where things are
- share/ has the arithmetic that both sides use. Start at weight.stet and hat.stet.
- src/ is the server. state.stet has the data, rules.stet says how it may change, and access.stet says who may see it. meanings.stet defines the words that its claims use, and promises.stet has the proofs about the chart and about privacy.
- site/ is the page, which starts in site/src/app.stet.

The page uses Stet's look, data table, tabs, menus, dialogs, toasts, combobox and icons. It leaves out tooltips, since every figure is labeled in place, and shortcuts, since a day's register takes only a few presses. A note's pupil is chosen from a plain select, since the combobox is for more options than a class has. The word about a drawn week isn't a toast, which could still be showing on the draw's screen. The question before withdrawing a note isn't `dialog.confirm`, which quotes an unanswered one on later screens. Stet has no charts, so those are drawn here.

## Putting it online
Stet's pages are experimental. A server holds one class.

For a hosting service, run `stet release --verify --target x86_64-linux-gnu` and then `stet deploy docker`, which adds a Dockerfile and out/backup. Ship everything in out/, and give it these settings. `stet doc DEPLOY BACKUPS` has the rest. Run `stet accept` whenever a saved type changes. Back up before you upgrade, since a release won't open data that has a later one's tables.
- HOST=0.0.0.0 serves other machines, and PORT is 8080 by default. HOSTS lists the names that people call it by, separated by commas, such as draw.example.com. The server refuses any other, apart from an address or a local name such as localhost.
- STET_BEHIND_PROXY=https says that a proxy in front of it handles TLS. With no proxy, as on a local network, set it to `none`. Passwords and cookies then travel unencrypted.
- DATA is the folder that it saves in, which has to be on a disk that lasts. After the first start, set DATA_THERE=1, so that it won't start empty if that disk is missing. Back it up with `out/backup --from FOLDER --to NEW_FOLDER`, and never with cp.
- ADMIN_EMAIL and ADMIN_PASSWORD add the teacher. If she loses her password, a new ADMIN_EMAIL adds another teacher, who can remove the first.
