# Reviews

## 2027-01-08, at 815e981

I found three small bugs, all in the page. I found none in what the strips say, in what's saved, or in who may see or do what.

Below, Loop has Ford, Wood and Ridge. Mud lasts 3 days, and Tree lasts until cleared.

### Bugs, worst first

1. **A note that runs past 500 characters is lost whole, with no warning.**
   - Input: on Loop's form, tick Ford and type 520 characters into "Anything else worth knowing?" in one go. Then reload, or press Logbook and go back.
   - Right answer: the note comes back, or the hiker is warned before it goes. NOTES.md says that their answers stay on the device until they send them, cancel or sign out. A note of 500 characters does come back.
   - What it did: the field took all 520, with no sign of a limit. Afterwards it was empty, under "These are the answers that you left here", while Ford was still ticked. Seen in a scene with 501, and in Chromium against the built server.
2. **Sorting the Trouble table by Lifetime doesn't order the trouble that fades.**
   - Input: report Mud on Ford for 2 hours ago, on Wood for 60 hours ago, and on Ridge for 30 hours ago, in that order. Press the Lifetime heading, and then press it again.
   - Right answer: Wood, Ridge, Ford, and then the reverse, since the column shows those times and its heading is marked as sorted.
   - What it did: both ways, the column read "Fades in 2 days", "Fades in 11 hours", "Fades in 1 day".
3. **A kind with a long name makes the report form wider than a phone.**
   - Input: add the kind "Livestock on the path, including cows with calves or a bull". On a screen 360 px wide, open Loop's form and tick a section.
   - Right answer: the form fits, as the other screens do with that name. NOTES.md allows 60 characters.
   - What it did: the kind's button ran out of its card and off the screen, and the page became 463 px wide. It starts at about 40 characters.

### For the owner to decide

README.md or NOTES.md allows each of these. I tried each, and it could hurt someone.

- **A late "It's gone" can make a section clear.** Ford has a tree, and blocking mud with an hour left. A hiker confirms "It's gone" for the tree with no signal, and presses again 2 hours later. Ford is then clear, though nobody has been there since the mud faded. The form asks about the time after 15 minutes. Should the confirmation too?
- **A new warning can be thrown away with old answers.** A report is saved, but its reply is lost. Two days later the hiker opens that form, adds a blocking tree on Wood, and sends it. They're told that it was already saved, and the tree is neither saved nor kept on the form. Should it be kept?
- **A steward can't always tell whom to disable.** Two accounts are both called "sam", and one posts a false block. The logbook and the withdrawal's confirmation give only the name, and People doesn't say whose reports are whose. Should a report lead a steward to its account?
- **Anyone can join, and enough long notes take down the first screen.** On a walk of 12 sections and 7 kinds, an account can save 5 of the longest reports a day. With 300 of them, the walk's page was sent 55 MB. With 900, which hold 150 MB of notes, that page and the first screen both failed with a 507. That's 180 accounts for a day, or 6 for a month. The logbook still worked.
- **"Still there" doesn't keep a block going.** Mud has blocked Ford for 71 hours, and a hiker meets it again and leaves "Not sure". The walk's page reads "Mud blocks the way" and "Fades in 2 days", but the block ends in an hour. Should the page say so?

### What I tried

- **"It's gone":** double presses, Cancel during a save, slow and lost replies, a restart, a withdrawal or a fading meanwhile, a clock set back, the last filtered row, and the table's second page.
- **The form:** odd years, the 14-day edge, time zones, two tabs, full storage, an ended session, another person on the same device, and random steps.
- **Stewards:** the edges of lifetimes and lengths, closures across a change of clocks and in 9999, punctuation in a kind's name, inviting an existing address, and a demotion with the page open.
- **The built server:** a stranger, a hiker using a steward's calls, one form sent 12 times at once, a kill and restart, and withdrawing 23,500 reports in one step.
- **Size:** in Chromium, clearing 500, 3,000 and 20,000 sightings of one kind all worked. The form's Gone froze the page for 0.2 s with 3,000, and 6 s with 20,000. A report that names 40,000 is refused as too large. A scratch build with no allowance saved the large data, and the committed one served it.
