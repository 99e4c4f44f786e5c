# Notes

## Open questions
1. **Can excusing a day that was marked present lower a weight?** Today it can. The spec says that a weight is the share of days came out of days that could have been, and that an excused day never lowers it. A pupil who came on Monday and was absent on Tuesday has 1 of 2. If Monday is corrected to excused, they have 0 of 1, just as if Monday had never been marked. We read "never lowers" as "counts for nothing either way". Counting an excused day as a day in school would avoid this, but the weight would no longer be the share that the spec asks for.
2. **May a forgotten week be drawn late?** Today it may, on any day from its Friday on, with no limit. A pupil who has been removed in the meantime isn't in its hat. The alternative is to close a week for good, say on the next Friday.
3. **May pupils' odds follow their classmates' marks?** A chance is a share of the whole hat, so it moves when anyone's weight does. We round it to a tenth of a percent and send neither the hat's total nor the size of the class. A pupil can still learn a classmate's mark from it, even in a full class. If one child of 22 is away on Monday, the others' chance stays at 4.5% if that child is excused, and goes to 4.8% if they're absent. Next week's chance is always one in the size of the class. The alternative is to show, until the draw, "at least" the chance that a pupil would have if every classmate had full weight. That hides the marks, but isn't their true chance.
4. **Should a rename reach past wins?** Today it doesn't, so classmates go on seeing a misspelled or former name in the list of winners, and a leaver's name stays there too. The alternative is to show the winner's current name.
5. **Is a teacher trusted with everything?** Today she is. She can sign in as a pupil with a slip, and keeps that password, or a second adult account, if she's later removed. She can also draw on a Thursday by moving the school's time zone east. The alternatives are links by mail, and a zone that's fixed once there are marks.
6. **May the sample's pupils be renamed?** Today they may, so a teacher could turn the sample into her real class, and clearing it would then delete draws that were real to her. The alternative is to refuse the rename.

## Rules that always hold
Who may see and do what:
- **A visitor** can read how the draw works, sign in, and use a sign-in slip. Nobody joins by themselves.
- **A pupil** sees their own marks and odds, and each winner's name. They're sent nothing else about a classmate (but see question 3), and can change nothing but their own password.
- **A substitute** sees everyone's marks and odds, takes the register and draws.
- **A teacher** does all that, and also keeps the class list, the settings and the accounts.

Weights:
- A pupil's weight is the share of days they came, out of the days they could have come. Full weight is 60 tickets, which makes every share of up to five days a whole number of tickets.
- An excused day counts for nothing either way, so it never lowers a weight (but see question 1).
- A pupil who is excused all week has full weight.
- Every Monday starts fresh. No week's marks or win affect another week.
- Nobody is marked present or absent for a day that hasn't come.

The draw:
- A week is drawn once, on the server, and not before its Friday.
- Every ticket is as likely as any other, and a pupil with no tickets never wins.
- Neither a second click nor a later correction changes a result.
- A week isn't drawn until every pupil has a mark for every school day in it.

## Other rules that a user would notice
- The school's time zone, in the settings, decides what day it is. A weekend belongs to the week that has just ended.
- A day with no mark counts for nothing, so everyone starts Monday with 60 tickets.
- Staff can mark a day as having no school. It then counts for nobody, and its marks come back if it's reopened.
- Staff can excuse a pupil, or close a day, as far ahead as next week.
- A week in which nobody has a ticket, or which had no school, can't be drawn. Pupils are shown no odds for a week with no school.
- If the hat's names or tickets change while the draw's screen is open, the first press is refused and says so.
- The register points out an undrawn week only if it's the last one that has marks.
- Marks can be corrected after a draw. The squares then change, but the tickets and odds that are shown stay those that were drawn with.
- A pupil's chart is about the next day that has school and no mark. If the week has none left, it's about today until the register is taken.
- A pupil is in the class for the whole week in which they're added, or from Monday if that's on a weekend. They see no winners from before then.
- No two pupils share a name, and case, spacing and invisible characters don't tell two apart. A username comes from the first name, and stays if the pupil is renamed.
- Removing a pupil deletes their account and marks. Past draws keep their name and tickets.
- A slip's code works once, for a week, and stops working if the teacher who made it is removed. A new slip ends the old one, and any password that the pupil had.
- The sample can be loaded only while there are no pupils or draws, and real pupils can't be added to it. Clearing it reopens every closed day and deletes its draws, which are the only ones that can ever be deleted.
