# The Friday Draw

A weekly class lottery in which turning up improves a pupil's chances and excused days cost nothing. The teacher takes the register each morning and draws on Friday, on a screen that the class can watch. Each pupil signs in to their own week: five annotated squares, their chance, and a chart of what tomorrow could do to it.

    ADMIN_EMAIL=you@example.com ADMIN_PASSWORD='three long words' stet run --watch

Open http://127.0.0.1:8081 and sign in with those. Name the class, and then paste in your pupils or press **Load a sample class**, which has a week that's ready to draw. To see a pupil's side, choose their name on the register, or sign in with one of the slips from **Class**. `stet run --watch` and the tests need Node 22.15 or later, and some tests need Chromium.

No mail is sent. A teacher hands out the slips for choosing a password, so she could sign in as a pupil. Any teacher can remove another.

[NOTES.md](NOTES.md) has the rules and the open questions.

## What's proved, and what's tested
**Proved** by `stet prove`:
- A week's tickets are exactly 60 times the share of days came, out of days present or absent. An excused day gives the same weight as a day with no mark, and a week of them gives full weight. Finding a pupil's marks for the week is only tested.
- A draw takes one random number from all the tickets in its hat. Each pupil wins on as many numbers as they have tickets, so one with none never wins. That the Draw button runs that code is only tested, and that the numbers are equally likely is taken on trust from Stet.
- No mutation changes a draw, removes a real class's draw, or turns a real class into the sample.
- No mutation draws a week before its Friday. Working out the school's date and each week's Friday is only tested.
- Only staff change marks or draw, and only a teacher changes the class list or the settings.
- A chance is rounded to the nearest tenth of a percent, except that it's 0% only with no tickets, and 100% only with all of them. In tomorrow's forecast, coming is never worse than being excused, nor that than being absent.
- The function that gives out a pupil's week refuses any other pupil. Given the same draw, what it works out depends on classmates' marks only through their total of tickets.

**Checked on every change,** by src/rules.stet: nobody is marked present or absent ahead of the day, and a draw's hat is that week's finished register. The compiler checks that only the functions listed in src/main.stet can open saved marks and draws.

**Only tested:** that no reply tells a pupil more than their own marks and odds and the winner's name; accounts and slips; two people at once, stale screens, lost replies and crashes; and everything that the page shows.

## Where things are
- share/ has the arithmetic that both sides use. Start at weight.stet and hat.stet.
- src/ is the server. state.stet has the data, rules.stet says how it may change, and access.stet says who may see it.
- site/ is the page, which starts in site/src/app.stet.

The page uses Stet's look, data table, tabs, menus, dialogs, toasts, combobox and icons. It leaves out tooltips, since every figure is labeled in place, and shortcuts, since a day's register takes only a few presses. Stet has no charts, so those are drawn here.

## Putting it online
Stet's pages are experimental. A server holds one class.

For a hosting service, run `stet release --verify --target x86_64-linux-gnu` and then `stet deploy docker`, which adds a Dockerfile and out/backup. Ship everything in out/, and give it these settings. `stet doc DEPLOY BACKUPS` has the rest. Run `stet accept` whenever a saved type changes.
- HOST=0.0.0.0 serves other machines, and PORT is 8080 by default. HOSTS lists the names that people call it by, separated by commas, such as draw.example.com. The server refuses any other, apart from an address or a local name such as localhost.
- STET_BEHIND_PROXY=https says that a proxy in front of it handles TLS. With no proxy, as on a local network, set it to `none`. Passwords and cookies then travel unencrypted.
- DATA is the folder that it saves in, which has to be on a disk that lasts. After the first start, set DATA_THERE=1, so that it won't start empty if that disk is missing. Back it up with `out/backup --from FOLDER --to NEW_FOLDER`, and never with cp.
- ADMIN_EMAIL and ADMIN_PASSWORD add the teacher. If she loses her password, a new ADMIN_EMAIL adds another teacher, who can remove the first.
