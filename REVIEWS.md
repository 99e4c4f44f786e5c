# Reviews

## January 9, 2027, at d40de0f
I found three bugs, and only the first could hurt a pupil. I found no wrong tickets, chance or winner, and no lost data.

### Bugs, worst first
1. **An absence note's reason can appear on the draw's screen, in front of the class.**
   - Input: load the sample, and as the teacher go to Absences and press "Add note". Type the reason "Ben has head lice", and reload before saving. Then press "Register", open a week that's ready, and press "Go to the draw".
   - Right answer: nothing of the note shows there. NOTES.md says "The draw's screen shows nothing of notes or absences", and the form says of the reason "Only teachers see it."
   - What it did: the draw's screen showed "This page has changed, and your text may not have been saved. You had typed: “Ben has head lice”". I saw that in Chromium, with the built server. The notice first appears on Absences, and follows her until she dismisses it. In a scene it was still there after ten minutes and through the draw itself, and also after she had typed the note again and saved it.
   - It also happens if she leaves the form by the browser's Back and then returns to Absences. A reason that's typed under "Change" is quoted in the same way.
2. **The register can point out a week that has no marks, and miss the one that was forgotten.**
   - Input: finish the register for the week of March 1, 2027, and don't draw it. On that Friday press "Week after", and press Ann's "Excused" twice, which gives the excuse and takes it back. The week of March 8 is a vacation, so leave it blank. Open the register on March 15.
   - Right answer: "The week of Mar 1 hasn't been drawn", as it says without those two presses. NOTES.md points out a week "only if it's the last one that has marks", and March 8 has none.
   - What it did: it said "The week of Mar 8 hasn't been drawn", and nothing of March 1. It says the same if March 1 was drawn, when there should be no reminder.
3. **Two rare spellings get past the rule that no two pupils share a name.**
   - Input: add "İpek" and "ipek", which is one Turkish name in two cases. Or add "Ann", and then "Ann" followed by U+2800, a blank Braille cell.
   - Right answer: the second is refused, since NOTES.md says that case and invisible characters don't tell two names apart.
   - What it did: it added both. It also accepts U+2800 alone, as a name with nothing to see.

### For the owner to decide
README.md or NOTES.md already names these gaps, and you've settled some of them before. I saw each one happen.
- **The class can learn marks from the projector.** The draw's screen links to the teacher's Winners page, where fewer than 60 tickets tells of an unexcused absence. Its "Back to the register" link shows everyone's marks in one press.
- **A chance gives away a classmate's mark.** If one child of 22 is away on Monday, the others' chance stays at 4.5% if that's excused, and becomes 4.8% if it isn't.
- **Correcting present to excused can cost tickets.** A pupil with one absence went from 48 to 45. SPEC.md says that an excused day never lowers a weight, and NOTES.md allows this case.
- **A removed teacher keeps any other account that she opened.** A second teacher's account could still list the notes, and a pupil's could still see that pupil's week.
- **A teacher can draw on Thursday** by moving the time zone east, and the result is final.

These aren't named anywhere:
- **Only the first 500 pupils are listed.** A class of 510 is accepted, but the register and the class list each show 500 rows, with no next page and no warning. No homeroom is that large, but a whole school might be.
- **A winner who is called "You"** gives every classmate the headline "You won the draw", even one who had no tickets.

### What else I tried
- On the built server: 17 of the calls as a stranger, a pupil and a substitute; 20 presses of Draw at once by two adults, and then a kill and a restart; weeks and dates far out of range; a removed pupil's session, slip and password once a new pupil has their username; and a restart after the first teacher was removed. All were right.
- Forty wrong passwords in a row didn't stop the teacher signing in from the same address. I didn't try a faster or longer attack.
- In scenes: lost, late and repeated requests while marking, and while changing or withdrawing a note; two changes to one note; a draw's screen that's out of date; a session that ends with a note open; a pupil's page over a weekend; and odd names, usernames and addresses.
- I looked at a pupil's page at 390 wide, and at 22 slips laid out for printing.
- One paste of 5,000 names that all begin with the same word was refused after ten seconds, for taking too long. One of 508 took 0.1 seconds.

## January 9, 2027, a second review, at fe579da
I looked where the review above didn't, mostly in Chromium with the built server. I found two more bugs, and the second is only cosmetic. I found no wrong tickets, chance or winner, and no lost data.

### Bugs, worst first
1. **The draw's screen can show the class whose absence note it is, and its dates.** Nothing has to be typed, so this isn't the unsaved reason of the review above.
   - Input: load the sample, and record a note for Ben Kowalski. Open the register of the week that's ready, press "Absences", and press "Withdraw" on his note. Leave the question by the browser's Back, as one does on a phone. Then press "Go to the draw".
   - Right answer: nothing of the note shows there. NOTES.md says "The draw's screen shows nothing of notes or absences".
   - What it did: the draw's screen showed "This page changed before you could answer “Withdraw Ben Kowalski's note for Dec 28 to Dec 30, 2026?”". The notice first appears on the register, and follows her until she dismisses it. It stayed through the draw, on the screen with the winner's name, and in a scene it was still there after ten minutes.
   - It also happens with no Back, if the note is withdrawn from another session while her question is open.
   - The unsaved reason has one more way there too. Type it and close the tab. It's quoted when she next opens Absences in that browser, and follows her to the draw.
2. **A screen that's refused to someone who is signed in has the masthead twice.**
   - Input: as a pupil, open /register. One also gets there on a shared computer, by pressing Back after the teacher has signed out, and then signing in.
   - Right answer: one masthead above the message, as an unknown address has.
   - What it did: it drew "The Friday Draw" with the pupil's links, then "The Friday Draw" again with "A weekly prize for turning up", and then "You don't have permission to do that."

### For the owner to decide
- **Guessing does delay a teacher's signing in,** as README.md's Limits says. The review above didn't see it, and nor did I until I set STET_BEHIND_PROXY=https and forwarded an address. With one guesser at her address, her right password took 1.5 seconds at first, and 51 seconds after about a minute of guessing. It was never refused.
- **"Back to the register" on a pupil's page goes to today.** From Tuesday of last week's register, choose a name and come back, and the register is on this week's latest day. A teacher who checks a pupil's page before correcting a mark could then mark the wrong day. Nothing names this.
- **A week that's drawn late is never the "latest".** Draw March 8, which Bo wins, and then the forgotten March 1, which Ann wins. Winners still says "Bo won the latest draw", and on Monday Ann's own page says "Latest winner: Bo". She's told only by her stub, or by going back to that week. The last ticket keeps both lines as they are.

### What else I tried
I found no bug in these.
- **Saved data.** I drew a week on the first release (e85899f), with names that now count as the same, and started today's on its data. The stub had its odds, and the sessions and an unused slip still worked. A data file that's cut short stops the server with a clear message. A new ADMIN_EMAIL adds a teacher who can remove the first.
- **A shared computer.** Back and Forward show nothing of the teacher's once she has signed out, to a visitor or to a pupil. When her session ends, an open note or sheet of slips is covered, on screen and in print.
- **Leaks.** Eight pages as the server draws them, for a pupil and a visitor, had no classmate's name but the winners'. A substitute's had no reason, and nor did the log. A call from another site is refused.
- **Accounts.** 29 pupils used their slips at once, with one-letter, Chinese, Cyrillic and look-alike names among them. Codes work in capitals, with spaces, or without dashes. A reset signs the pupil out. In scenes, a lost or late reply while making a slip still shows a code, and a lost reply while using one can be pressed again.
- **The page.** A time zone that's only partly typed is refused. A mark that fails in an outage gets a notice, even if the next is saved. All 22 slips print whole. I also tried a pupil's page in dark mode, a pupil who joins after the draw, and long names at 320, 390 and 768 wide. With those names two tables scroll sideways on a phone, and at 320 so does a pupil's page.
