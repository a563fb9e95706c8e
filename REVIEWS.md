# Reviews

## 2027-01-08, at 815e981

I found three small bugs, all in the page. I found none in what the strips say, in what's saved, or in who may see or do what.

Below, Loop has Ford, Wood and Ridge. Mud lasts 3 days, and Tree lasts until cleared.

### Bugs, worst first

1. **A note that runs past 500 characters is lost whole, with no warning.**
   - Input: on Loop's form, tick Ford and type 520 characters into "Anything else worth knowing?" in one go. Then reload, or press Logbook and go back.
   - Right answer: the note comes back, or the hiker is warned before it goes. NOTES.md says that their answers stay on the device until they send them, cancel or sign out. A note of 500 characters does come back.
   - What it did: the field took all 520, with no sign of a limit. Afterwards it was empty, under "These are the answers that you left here", while Ford was still ticked. Seen in a scene with 501, and in Chromium against the built server.
2. **Sorting the Trouble table by Lifetime doesn't order the trouble that fades.**
   - Input: report Mud on Ford for 2 hours ago, on Wood for 60 hours ago, and on Ridge for 30 hours ago, in that order. Press the Lifetime heading, and then press it again.
   - Right answer: Wood, Ridge, Ford, and then the reverse, since the column shows those times and its heading is marked as sorted.
   - What it did: both ways, the column read "Fades in 2 days", "Fades in 11 hours", "Fades in 1 day".
3. **A kind with a long name makes the report form wider than a phone.**
   - Input: add the kind "Livestock on the path, including cows with calves or a bull". On a screen 360 px wide, open Loop's form and tick a section.
   - Right answer: the form fits, as the other screens do with that name. NOTES.md allows 60 characters.
   - What it did: the kind's button ran out of its card and off the screen, and the page became 463 px wide. It starts at about 40 characters.

### For the owner to decide

README.md or NOTES.md allows each of these. I tried each, and it could hurt someone.

- **A late "It's gone" can make a section clear.** Ford has a tree, and blocking mud with an hour left. A hiker confirms "It's gone" for the tree with no signal, and presses again 2 hours later. Ford is then clear, though nobody has been there since the mud faded. The form asks about the time after 15 minutes. Should the confirmation too?
- **A new warning can be thrown away with old answers.** A report is saved, but its reply is lost. Two days later the hiker opens that form, adds a blocking tree on Wood, and sends it. They're told that it was already saved, and the tree is neither saved nor kept on the form. Should it be kept?
- **A steward can't always tell whom to disable.** Two accounts are both called "sam", and one posts a false block. The logbook and the withdrawal's confirmation give only the name, and People doesn't say whose reports are whose. Should a report lead a steward to its account?
- **Anyone can join, and enough long notes take down the first screen.** On a walk of 12 sections and 7 kinds, an account can save 5 of the longest reports a day. With 300 of them, the walk's page was sent 55 MB. With 900, which hold 150 MB of notes, that page and the first screen both failed with a 507. That's 180 accounts for a day, or 6 for a month. The logbook still worked.
- **"Still there" doesn't keep a block going.** Mud has blocked Ford for 71 hours, and a hiker meets it again and leaves "Not sure". The walk's page reads "Mud blocks the way" and "Fades in 2 days", but the block ends in an hour. Should the page say so?

### What I tried

- **"It's gone":** double presses, Cancel during a save, slow and lost replies, a restart, a withdrawal or a fading meanwhile, a clock set back, the last filtered row, and the table's second page.
- **The form:** odd years, the 14-day edge, time zones, two tabs, full storage, an ended session, another person on the same device, and random steps.
- **Stewards:** the edges of lifetimes and lengths, closures across a change of clocks and in 9999, punctuation in a kind's name, inviting an existing address, and a demotion with the page open.
- **The built server:** a stranger, a hiker using a steward's calls, one form sent 12 times at once, a kill and restart, and withdrawing 23,500 reports in one step.
- **Size:** in Chromium, clearing 500, 3,000 and 20,000 sightings of one kind all worked. The form's Gone froze the page for 0.2 s with 3,000, and 6 s with 20,000. A report that names 40,000 is refused as too large. A scratch build with no allowance saved the large data, and the committed one served it.

## 2027-01-08, at 352666a

This is a second review of the same code, and looks where the first didn't. I found four more small bugs. None loses saved data, makes a strip wrong, or shows anyone what isn't theirs. I didn't retry the first review's three.

Loop is as above.

### Bugs, worst first

1. **The Trouble table's search goes by text that isn't shown, so it lists the wrong rows.**
   - Input: Coast Path has the sections "Stage 1" to "Stage 8", each with a fallen tree from 3 hours ago. Ford has mud. On 8 January 2027, search the table for "Stage 7".
   - Right answer: Stage 7's row alone, since no other row shows a 7. "Stage 3" did give one row. A work party uses this search to find the row to tick off.
   - What it did: it listed all eight stages, with Stage 8 first. So did "Stage 2" and "Stage 8". "Jan" listed every row and "itself" listed the mud, though no row shows either word. "hours" and "Fades in", which are shown, found nothing. Seen in Chromium against the built server.
2. **Two kinds can have the same name, if one has an extra space inside it.**
   - Input: with the kind "Bridge out" listed, press "Add a kind", and save that name with two spaces between its words.
   - Right answer: it's refused, as " MUD" is beside "Mud". NOTES.md says that no two kinds have the same name, and nobody can see the difference.
   - What it did: it was saved, and the Guide listed "Bridge out" twice, with different lifetimes. A no-break space between the words, as pasted text may have, was accepted too.
3. **A hiker's long name makes the page wider than a tablet.**
   - Input: sign in as "Peak and Northern Footpaths Work Party", and open the first screen at 820 px wide.
   - Right answer: it fits, as it does at 768 px. That name has 38 characters, and 100 are allowed.
   - What it did: the name ran off the top bar, and the page became 901 px wide. "Christopher Montgomery-Smith" made it 835 px. A name of 96 characters overflowed a window of 1,200 px.
4. **On a phone, the confirmation for lifting a closure cuts off a link in its reason.**
   - Input: close Ridge with the reason `Felling. See https://example.org/notices/2027/footpath_12_closure.pdf`. On a screen 360 px wide, press Lift.
   - Right answer: the reason wraps, as it does on the walk's page.
   - What it did: the text was 411 px wide in a dialog of 322, and had to be scrolled sideways. "Take … out of this walk?" does the same with a very long word in a section's name. The buttons stayed in view.

### For the owner to decide

NOTES.md allows each of these. I tried each, and it could hurt someone.

- **"It's gone" can clear a second tree that the hiker never heard of.** Wood has two reports: "Small birch by the gate", and "Huge oak at the far end", which blocks. Someone saws up the birch and ticks off Wood's row, and Wood is then clear. Neither the row nor the confirmation gives the notes or how many sightings there are, though the form gives both. Should the confirmation?
- **The first screen gives no sign of a closure that's about to start.** Ten minutes before Wood was closed for felling, Loop read "Clear all the way", and counted under Clear. Only the walk's own page gives notice. Should the first screen too?
- **A late report brings back a tree that has been sawn up.** Ford's tree was reported gone yesterday. A hiker now reports their walk of 5 days ago, on which it stopped them. Their form doesn't say that a tree there has gone since, and Ford reads "Blocked by Tree" until someone clears it again. Should the form tell them?
- **A wrong lifetime can't be put right for trouble that's already reported.** A new kind fades after 7 days unless the steward changes that. "Bridge out" is added that way, a hiker reports one that blocks, and the steward corrects the kind to last until cleared. The dialog says that old reports keep their lifetime, and a week later the block had gone. Should a steward be able to extend them?
- **Taking a closed section out of a walk drops its closure, and the confirmation doesn't say so.** It mentions only trouble and reports. Loop then read "Clear all the way" during the felling in Wood. A steward who splits a section in two has to do this. Should they be warned?

### What I tried

All but the last two were against the built server, with Chromium for the page.

- **Upgrades:** data saved by the builds of 3e46a89 and 04a6b9a, with a visitor's page and a filled-in form left open. The strips and withdrawals came through, and the old pages asked for a reload.
- **The data folder:** a second server on it and a damaged log were both refused. A log that was cut short opened with what was left, and the server said so. `stet release` passed, but this machine lacks the tools for `--verify` and `stet deploy docker`, so I didn't try a backup.
- **Accounts:** joining with an invited address, a steward inviting a would-be admin again, ADMIN_EMAIL set to a hiker's address and to a new one, and kept answers after a new password, and after signing out and pressing Back.
- **Fields and text:** half-typed dates, a stale "Just now", Gone and Yes across a reload, odd lengths, a German browser, markup and Hebrew in names, odd addresses, links to a section, dragging a section, and two tabs editing one kind. Ages go by the device's clock, so one that was 10 days slow showed a 10-day-old walk as "now".
- **Size:** with 400 walks of 10 sections, the first screen opened in 4 s. With 200 walks that share 300 sections, each with five kinds of trouble, it took 6 s to open and 14 s to leave.
- **Lost replies, in scenes:** a closure and a section that were sent again after 3 minutes were each saved once.
- **Open pages, in scenes:** one that was offline for 20 minutes, one that was hidden for 3 hours, and a report pushed off the page while its withdrawal was being confirmed. Each caught up or said what had happened.
