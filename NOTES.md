# Notes

## Open questions
- **Is a mark on a closed day still a mark, for the reminder?** It's kept, and comes back if the day is reopened, so it counts, as it did before. So if a pupil is excused ahead, and that whole week is then marked as having no school, an earlier forgotten week isn't pointed out.

## Rules that always hold
Who may see and do what:
- **A visitor** can read how the draw works, sign in, and use a sign-in slip. Nobody joins by themselves.
- **A pupil** sees their own marks and odds, and each winner's name as it's now shown, never an earlier one. They're sent nothing else about a classmate, and can change nothing but their own password. Their chance is the true one, rounded to a tenth of a percent, even though it moves with a classmate's tickets.
- **A substitute** sees everyone's marks and odds, and the dates of absence notes. He takes the register and draws.
- **A teacher** does all that, and also keeps the class list, the absence notes, the settings and the accounts. She's trusted with everything.

Weights:
- A pupil's weight is the share of days they came, out of the days they could have come. Full weight is 60 tickets, which makes every share of up to five days a whole number of tickets.
- An excused day counts for nothing either way. Excusing a day that was absent or unmarked never lowers a weight.
- Correcting present to excused takes back a day in school that didn't happen. It gives the weight that the pupil would have had if the day had been excused from the start, even if that's lower.
- A pupil who is excused all week has full weight.
- Every Monday starts fresh. No week's marks or win affect another week.
- Nobody is marked present or absent for a day that hasn't come.

The register:
- Coming back from a pupil's page, by its link or by the browser's Back, returns to the week and day that were left, even after a night.
- The reminder of an undrawn week never names a week that has no marks, and no such week hides a forgotten one.

Absence notes:
- A school day that any of a pupil's notes covers counts as excused if it's unmarked or marked absent, whichever came first. Present stays present, and a day with no school stays so. Once no note covers it, its own mark or its blank counts again.
- Recording or lengthening a note never lowers that pupil's tickets, and never changes a classmate's.
- No note, however it's recorded, changed or withdrawn, alters a mark that staff made, or a draw's winner, tickets or odds.
- A note's reason is sent only to teachers. A pupil is sent an ordinary excused day, and nothing else about notes.
- The draw's screen shows nothing of notes or absences, saved or unsaved, whatever was done before it was opened. It doesn't even have the link to their page.

The draw:
- A week is drawn once, on the server, and not before its Friday.
- Every ticket is as likely as any other, and a pupil with no tickets never wins.
- Neither a second click nor a later correction changes a result.
- No rename or removal changes which child won a week, the winning ticket's number, or anyone's tickets or odds in that draw.
- The tickets and chance on a winner's stub are the ones that they had in that draw. No later mark, note, closed day, rename, removal or new pupil changes them.
- A week isn't drawn until every pupil has a mark or a note for every school day in it.

Names:
- Wherever a past draw names a pupil, it shows their current name. A classmate who takes a winner's old name gains nothing.
- A removed pupil is shown under the name that they had when they were removed, and an earlier one never comes back.
- A sample pupil's name never changes.

## Other rules that a user would notice
- The school's time zone, in the settings, decides what day it is. A weekend belongs to the week that has just ended.
- The Register link opens today. An open register moves on to the new day overnight, or to its own week's latest day if she had picked that week. A reload keeps the chosen day.
- A day with no mark or note counts for nothing, so everyone starts Monday with 60 tickets.
- Staff can mark a day as having no school. It then counts for nobody, and its marks come back if it's reopened.
- Staff can excuse a pupil, or close a day, as far ahead as next week. The register opens no further, even if a note does.
- A note is for one pupil, from a first date to a last, both included. It may start as early as Monday of their first week, and end up to 365 days after today. Its reason is optional, and up to 200 characters. Notes may overlap, or cover no school day.
- Changing or withdrawing a note is refused if someone else has meanwhile changed or withdrawn it. After a change she's shown the note as it's now saved, and may press again.
- Notes that haven't ended are listed first, by earliest start, and then ended ones, by latest end. Ties go by name. A note has ended once its last date is before today.
- On a phone, a note with no reason has no "Reason" label.
- Marking everyone or the rest present leaves alone a day that a note excuses. The register's buttons show the mark that staff made, and the note is shown beside it.
- When recording, changing or withdrawing a note changes squares in drawn weeks, the teacher is told which weeks, and that their results stand.
- Absences lists every day that still counts as absent in an undrawn week, by date and then name, and with its weekday, as in "Tue, Mar 2, 2027". An undrawn week's register gives its own number of them. They never block the draw.
- A week in which nobody has a ticket, or which had no school, can't be drawn. Pupils are shown no odds for a week with no school.
- If the hat's names or tickets change while the draw's screen is open, the first press is refused and says so.
- The draw's screen shows its own refusals, and word of a slow or lost connection. Of any other page's message, such as a late refusal, it only says that one is waiting, and that shows again on the next page. A message that quotes unsaved typing is dropped there.
- A forgotten week may be drawn at any later time, without pupils who have since been removed.
- The register points out an undrawn week only if it's the last ended one that has marks. A mark that was taken back doesn't count, but an excuse that stands does, and so does a mark on a day that has since been closed. A note isn't a mark, so one that runs through a vacation brings no reminder.
- Marks can be corrected after a draw. The squares then change, but the tickets and odds that are shown stay those that were drawn with.
- A stub on Winners says "Won with 48 tickets, a 3.9% chance" under the name, to staff and to that winner, and never to a classmate. The chance is written as in a pupil's headline, after "an" where English has it.
- A pupil's chart is about the next day that has school, and no mark or note. If the week has none left, it's about today until the register is taken.
- A pupil is in the class for the whole week in which they're added, or from Monday if that's on a weekend. They see no winners from before then.
- No two pupils share a name, and case, spacing and invisible characters don't tell two apart. I, i, İ and ı count as one letter, but other accents do tell names apart. A blank Braille cell is a space, and is saved as one. Pupils who were already saved under names that now count as the same keep them.
- A username comes from the first name, and never changes. The first name is the first word after a name's first comma, or else its first word. Only something with a letter in it counts as a word after a comma.
- Removing a pupil deletes their account, marks and notes. Past draws keep their tickets, and their name is kept only if they were in a draw's hat.
- A pupil who was removed before renames reached past draws is shown, in each draw, under the name that it was drawn with.
- A drawn hat's chart stays in the order of the names at the draw.
- A slip's code works once, for a week, and stops working if the teacher who made it is removed. A new slip ends the old one, and any password that the pupil had.
- The sample can be loaded only while there are no pupils or draws, and real pupils can't be added to it. Clearing it reopens every closed day, and deletes its notes and draws. Those are the only draws that can ever be deleted.
- The Class page offers no Rename for the sample's pupils, and the server refuses it. Any that an earlier release renamed keep those names.
