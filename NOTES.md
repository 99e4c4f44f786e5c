# Notes

## Rules that always hold
Who may see and do what:
- **A visitor** can read how the draw works, sign in, and use a sign-in slip. Nobody joins by themselves.
- **A pupil** sees their own marks and odds, and each winner's name. Their chance is the true one, rounded to a tenth of a percent. They're sent nothing else about a classmate and nothing about notes, and can change nothing but their own password.
- **A substitute** sees everyone's marks and odds, and the dates of absence notes, but is never sent a note's reason. He takes the register and draws.
- **A teacher** does all that, and also keeps the class list, the absence notes, the settings and the accounts. She's trusted with everything.

Weights:
- A pupil's weight is the share of days they came, out of the days they could have come. Full weight is 60 tickets, which makes every share of up to five days a whole number of tickets.
- An excused day counts for nothing either way, so excusing an absent or unmarked day never lowers a weight, and a pupil who is excused all week has full weight. Correcting present to excused gives the weight that they'd have had if the day had been excused from the start, even if that's lower.
- Every Monday starts fresh. No week's marks or win affect another week.

The register:
- Nobody is marked present or absent for a day that hasn't come.
- Coming back from a pupil's page, by its link or by the browser's Back, returns to the week and day that were left, even after a night.
- The reminder names the last ended week in which a mark still stands, if that week could yet be drawn, and never any other. So a week with no marks is never named, and never hides a forgotten one. An excuse is a mark, but a note isn't.

Absence notes:
- A school day that any of a pupil's notes covers counts as excused if it's unmarked or marked absent, whichever came first. Present stays present, and a day with no school stays so. No note alters a mark that staff made, so once none covers the day, its own mark or its blank counts again.
- Recording or lengthening a note never lowers that pupil's tickets, and never changes a classmate's.

The draw:
- A week is drawn once, on the server. That's never before its Friday, or before every pupil has a mark or a note for every school day in it.
- Every ticket is as likely as any other, and a pupil with no tickets never wins.
- Nothing changes which child won a week, the winning ticket's number, or anyone's tickets or odds in that draw, wherever they're shown. That includes a second click, and any later mark, note, closed day, rename, removal or new pupil. Only the sample's draws can be deleted.
- The draw's screen shows nothing of notes or absences, saved or unsaved, whatever was done before it was opened, and has no link to their page. It shows its own refusals, and word of a slow or lost connection. It drops a message that quotes unsaved typing, and of any other page's message it only says that one is waiting.

Names:
- Wherever a past draw names a pupil, it shows their current name, and never an earlier one. A classmate who takes a winner's old name gains nothing.
- A removed pupil is shown under the name that they left with. If an old release didn't keep that name, each draw shows the one that it was drawn with.
- A sample pupil's name never changes, and the Class page offers no Rename for them.

## Other rules that a user would notice
The register:
- The school's time zone, in the settings, decides what day it is. A weekend belongs to the week that has just ended.
- The Register link opens today. An open register moves on to the new day overnight, or to its own week's latest day if she had picked that week. A reload keeps the chosen day.
- A day with no mark or note counts for nothing, so everyone starts Monday with 60 tickets.
- Staff can mark a day as having no school. It then counts for nobody, and its marks come back if it's reopened.
- Staff can open the register, excuse a pupil or close a day as far ahead as next week.
- Marking everyone or the rest present leaves alone a day that a note excuses. The register's buttons show the mark that staff made, and the note is shown beside it.
- Marks can be corrected after a draw, which changes only the squares.

Absence notes:
- A note is for one pupil, from a first date to a last, both included. It may start as early as Monday of their first week, and end up to 365 days after today. Its reason is optional, and up to 200 characters. Notes may overlap, or cover no school day.
- Changing or withdrawing a note is refused if someone else has meanwhile changed or withdrawn it. After a change she's shown the note as it's now saved, and may press again.
- When recording, changing or withdrawing a note changes squares in drawn weeks, the teacher is told which weeks, and that their results stand.
- Notes that haven't ended are listed first, by earliest start, and then ended ones, by latest end. Ties go by name. A note has ended once its last date is before today. On a phone, a note with no reason has no "Reason" label.
- Absences lists every day that still counts as absent in an undrawn week, by date and then name, and with its weekday, as in "Tue, Mar 2, 2027". An undrawn week's register gives its own number of them. They never block the draw.

The draw:
- A week in which nobody has a ticket, or which had no school, can't be drawn. Pupils are shown no odds for a week with no school.
- If the hat's names or tickets change while the draw's screen is open, the first press is refused and says so.
- A forgotten week may be drawn at any later time, without pupils who have since been removed.
- A drawn hat's chart is in the order of the names at the draw.
- A stub on Winners says "Won with 48 tickets, a 3.9% chance" under the name, to staff and to that winner. The chance is written as in a pupil's headline, after "an" where English has it.

Pupils:
- A pupil's chart is about the next day that has school, and no mark or note. If the week has none left, it's about today until the register is taken.
- A pupil is in the class for the whole week in which they're added, or from Monday if that's on a weekend. They see no winners from before then.
- A pupil can't be given a classmate's name, and case, spacing and invisible characters don't tell two apart. I, i, İ and ı count as one letter, but other accents do tell names apart. A blank Braille cell is a space, and is saved as one.
- A username comes from the first name, and never changes. After a comma, only a word with a letter in it counts as a first name.
- Removing a pupil deletes their account, marks and notes. Their name is kept only if they were in a draw's hat.
- A slip's code works once, for a week, and stops working if the teacher who made it is removed. A new slip ends the old one, and any password that the pupil had.
- The sample can be loaded only while there are no pupils or draws, and real pupils can't be added to it. Clearing it reopens every closed day, and deletes its notes and draws.
