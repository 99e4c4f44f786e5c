# The Friday Draw

This is a web app for one class's weekly prize draw, in which turning up improves a pupil's chances and excused days cost nothing. A pupil's tickets are 60 times the share of days that they came, out of the days that they could have come. So missing one day of five leaves 48 tickets, and a week of flu with a note leaves all 60.

The teacher takes the register each morning, and draws on Friday on a screen that the class can watch. She can excuse a whole illness with one absence note. Each pupil signs in to see their own week, their chance, and what coming tomorrow would do to it.

## Try it
You need Stet, and Node 22.15 or later. Start the server from this folder:

    ADMIN_EMAIL=you@example.com ADMIN_PASSWORD='three long words' stet run --watch

1. Open http://127.0.0.1:8081, and sign in as `you@example.com` with the password `three long words`.
2. Type a name for the class, and press **Set up my class**.
3. Press **Load a sample class**, which adds 22 made-up pupils.
4. Press **Register**. It says that last week hasn't been drawn, so press **Open that week**.
5. Press **Go to the draw**, and then **Draw the winner**. The names roll, and stop on the winner.

To see what a pupil sees, choose their name on the register.

## Use it with your class
On **Class**, clear the sample and paste in your pupils' names. Then make their sign-in slips and hand them out, so that each pupil can choose a password. No mail is sent.

Each morning, mark who is away on **Register**, and then mark everyone else present with one press. Record a note on **Absences**, which also lists who still owes one. On Friday, once every day is marked, the register offers **Go to the draw**. **Winners** lists the past results.

[NOTES.md](NOTES.md) has the rules in full.

## Limits
- A chance can give away a classmate's mark and the size of the class.
- Staff's Winners page has every winner's tickets, so showing it to the class tells them who had an unexcused absence.
- Letters of different alphabets that only look alike, such as a Latin and a Cyrillic A, still tell names apart.
- Only the draw's screen withholds other pages' messages. One that's still waiting, such as a note's late refusal, shows on the next page that the teacher opens, even Winners.
- A username comes from the word after a name's first comma, if there is one. So "Smith, Ann" gets "ann", but "Dee Lee, Jr." gets "jr".
- The register and the class list show only the first 500 pupils.
- The register's reminder of an undrawn week counts a mark on a day that was later closed. So a week that has an excuse in it, and is then all marked "No school", can hide an earlier week that was forgotten.
- The "latest" winner is that of the latest week, even if an earlier week was drawn afterward.
- A winner called "You" gives classmates the headline "You won the draw".
- A screen that's refused to someone who is signed in has the masthead twice.
- A teacher can bring Friday forward by changing the time zone.
- A teacher hands out the slips, so she could sign in as a pupil. Any teacher can remove another.
- A removed teacher keeps any other account that she opened with a slip, until that pupil gets a new slip or that adult is removed.
- Someone guessing a teacher's password on the school's network can delay her signing in there.

## What's proved
`stet prove` proves these of the server's functions, for every call that doesn't panic. The proofs stop short of signing in, the network and the page, and take Stet's store and random numbers on trust.
- **Tickets.** They follow the formula above exactly, and no other week comes into them. Excusing an absent or unmarked day never lowers them.
- **Marks.** Marking one pupil's day changes no other mark, and nobody is marked present or absent ahead of the day.
- **Notes.** A note excuses the blank and absent school days that it covers. It never changes a saved mark, a draw or a classmate's tickets, and recording or lengthening one never lowers that pupil's.
- **The draw.** A week is drawn only from its finished register, and never before its Friday. Every ticket has the same chance. Nothing changes a saved draw, and only clearing the sample removes one.
- **The winner.** The register, a pupil's week and the list of winners all name the holder of the ticket that was drawn, whoever is renamed or removed later. That list gives a winner's odds only to staff and to that winner.
- **The reminder.** The register names the last ended week that has marks, just when that week could yet be drawn.
- **A pupil's week.** It has their own marks and their true chance, rounded. Each figure in its chart comes true if that day is marked so and nothing else changes.
- **Privacy.** Of their classmates, a pupil's week tells them only the winner's name and what their own chances give away, timing aside. The list of notes gives reasons only to a teacher.
- **Roles.** Only staff mark or draw. Only a teacher changes the class list, the notes or the settings, makes a slip, resets a pupil's password or removes an account.

Two more rules aren't proved, but are checked on every change: no pupil is given a classmate's name, and a new draw's hat is the finished register as that change leaves it.

## What's only tested
`stet test` runs the real page against the real server, and compares generated weeks with a plain model. Some tests need Chromium. Whatever isn't listed above should be taken as only tested, and these parts matter most:
- Tests read back what the page shows, including that the draw's screen gives nothing away and that the register keeps its place.
- The proofs rely on today's date in the school's time zone, and on the week in which a new pupil starts. Working those out is tested.
- Tests check that no other reply gives a pupil or a substitute more than they may see, and that a pupil is refused the register, the class list and Absences.
- Tests cover signing in, how long a slip lasts, which names are accepted, usernames, the order of each list, and that real pupils can't be added to the sample.
- Simulations try crashes, lost replies, the refusal of a draw from an out-of-date screen, and two people acting at once. Each race is tried in only about a dozen orders.

## Where things are
- share/ has the arithmetic that both sides use. Start at weight.stet and hat.stet.
- src/ is the server. state.stet has the data, rules.stet says how it may change, and access.stet says who may see it. meanings.stet defines the words that its claims use, and promises.stet has the proofs about the chart and about privacy.
- site/ is the page, which starts in site/src/app.stet.
- The tests are the .tests files, and their shared helpers are in src/helpers.tests. [AGENTS.md](AGENTS.md) says what to know before you change the code.

The page uses Stet's look, data table, tabs, menus, dialogs, toasts, combobox and icons. It leaves out tooltips, since every figure is labeled in place, and shortcuts, since a day's register takes only a few presses. A note's pupil is chosen from a plain select, since the combobox is for more options than a class has. The word about a drawn week isn't a toast, which could still be showing on the draw's screen. The question before withdrawing a note isn't `dialog.confirm`, which quotes an unanswered one on later screens. Stet has no charts, so those are drawn here.

## Putting it online
Stet's pages are experimental. A server holds one class.

For a hosting service, run `stet release --verify --target x86_64-linux-gnu` and then `stet deploy docker`, which adds a Dockerfile and out/backup. Ship everything in out/, and give it these settings. `stet doc DEPLOY BACKUPS` has the rest. Run `stet accept` whenever a saved type changes. Back up before you upgrade, since a release won't open data that has a later one's tables.
- HOST=0.0.0.0 serves other machines, and PORT is 8080 by default. HOSTS lists the names that people call it by, separated by commas, such as draw.example.com. The server refuses any other, apart from an address or a local name such as localhost.
- STET_BEHIND_PROXY=https says that a proxy in front of it handles TLS. With no proxy, as on a local network, set it to `none`. Passwords and cookies then travel unencrypted.
- DATA is the folder that it saves in, which has to be on a disk that lasts. After the first start, set DATA_THERE=1, so that it won't start empty if that disk is missing. Back it up with `out/backup --from FOLDER --to NEW_FOLDER`, and never with cp.
- ADMIN_EMAIL and ADMIN_PASSWORD add the teacher. If she loses her password, a new ADMIN_EMAIL adds another teacher, who can remove the first.
