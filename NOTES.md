# Notes

## Open questions about the spec

- Should the Trouble table's search tell accents apart? The ticket only speaks of upper and lower
  case. It goes on ignoring them, as the first screen's search does, so "cafe" finds "Café". It also
  still finds "1000" for "1,000".

## Rules that must always hold

Who may see and do what:

- A **visitor** needs no account. They see every walk, its trouble and its reports, but nobody's name.
- A **hiker** is anyone who has signed in. They also see who wrote each report, get the report form
  and its data, get "It's gone" in the Trouble table, write reports in their own name, and withdraw
  their own.
- A **steward** also lists the walks, their sections and the kinds of trouble, withdraws anyone's
  report, and invites or disables hikers. Nobody below a steward sees an email address.
- Only a steward withdraws all of an account's reports. That leaves none of them in force, and
  changes nobody else's.
- Only a steward closes a section or lifts a closure. Nobody is told which steward it was.
- An **admin** is a steward who also gives out roles.
- No reply depends on what a withdrawn report said, unless it goes to its author or a steward. The
  exception is another report that had already cleared its trouble, whose "Tree gone from Ford"
  stays readable.

What the diagram says:

- Trouble that lasts until cleared stays until someone reports it gone, however long that takes.
- Trouble with a lifetime stays for just that long after it was seen, unless it's reported gone first.
- A section with any trouble standing is shown as troubled, unless it's blocked or closed.
- A section is blocked while a blocking sighting stands there uneased, unless it's closed.
- "Yes" eases only the sightings that its author was shown, and removes no trouble.
- A section is closed while any of its closures is in force. No report or withdrawal opens it.
- A section never turns clear just because a closure ended.
- An all-clear removes only the trouble that its author was shown. A report that was saved in the
  meantime survives, even if it's of the same kind.
- Gone covers only the sightings that were shown when it was pressed, faded or not.
- "It's gone" covers only the sightings that its row stood for when it was pressed. It removes no
  other kind of trouble, and none on another section.
- "It's gone" removes just the sightings that its confirmation showed.
- Confirming "It's gone" late never makes a section clear that confirming at once wouldn't have.
- Nobody clears or eases trouble that was seen after their own walk, or on a section that they
  didn't walk.
- When a section's last trouble expires, the section becomes unknown. Waiting never makes it clear.
- A section is clear only if a walk found nothing wrong there, once all of its trouble and its
  closures so far had ended.
- A section that nobody has walked is unknown.
- What the first screen and the Trouble table are sent doesn't grow with the number of sightings or
  the length of their notes.

What's saved:

- One filling-in of the form, or one confirmation of "It's gone", is at most one report, however
  often it's sent.
- No walk is dated in the future.
- An unsent note is never lost or cut because of its length.
- A report is never rewritten or erased. It can only be withdrawn, by its author or a steward.
- A report isn't withdrawn when it's first saved. It's withdrawn at most once, in the name of
  whoever did it.
- A closure is never edited or erased. It can only be lifted, once, and before it has ended.
- A section or a kind of trouble is never erased, so old reports always make sense.

## Other rules that a user would notice

- A lifetime is 1 to 365 days of 24 hours each, counted from the walk and not from the saving. A new
  lifetime applies only to new reports.
- A later walk is one made once the trouble has ended. One that was made while mud still stood, and
  didn't report it gone, never makes the section clear.
- Clear has no lifetime. Its age is always shown.
- A walk can be reported for 14 days, and a report needs at least one section.
- An account can't report once it has saved 100 reports in 24 hours, even withdrawn ones. A long
  report counts as one for each 2,000 characters, and each section, trouble, or cleared or eased
  sighting adds 50 to its notes. No report is refused by this rule for its own length.
- "Just now" is dated by the report's arrival. If Send is pressed over 15 minutes after the first
  section was ticked, the form offers the time of that tick instead, and asks the hiker to check it.
- A hiker's answers for each walk stay on their device until they send them, cancel or sign out.
  If two tabs have forms for one walk, the device keeps whichever was changed last.
  If a ticked section leaves the walk meanwhile, the report leaves it out, and the form says so.
- A note of over 500 characters, on a trouble or on the whole report, is kept with those answers. Send
  then saves nothing, and goes to the first such field, which gives the limit.
- Once a form's answers are saved, sending them again saves nothing and uses no allowance, even if
  they've been changed or the report has been withdrawn. The hiker is told that it was already saved,
  and that any change needs a new report. The kept answers then go.
- A form that opens blank is a new report, whatever it says. One that opens with kept answers, even
  just a note or a time, is the same report as they are. Answers that were kept before forms had ids
  count as never sent.
- Only the Send button sends a report. Enter in a field doesn't.
- Old trouble starts as "Not sure" on the form, which leaves it standing. "Still there" is a new
  sighting, with a lifetime of its own. "Gone" covers each sighting of that kind on that section
  that was on the screen when it was pressed.
- The form asks one question for each kind on a section, so two trees there are one question.
- For an earlier walk, the form also asks about trouble that stood at that time, has faded since,
  and hasn't been reported gone. It says that it has faded. "Still there" isn't offered for a retired
  kind that no longer stands.
- If the walk's time is changed after Gone was pressed, Gone doesn't grow to cover sightings that
  then appear, and the report leaves out those that didn't stand at the new time.
- Only someone who has signed in is sent the form's data.
- With each trouble that's picked or is "Still there", the form asks "Could you get past it?". "No"
  makes the new sighting a blocking one. "Not sure", where it starts, neither blocks nor eases, and
  older reports and kept answers count as that. The logbook gives each Yes or No.
- "Yes" eases the blocking sightings that Gone would have covered if pressed at that moment, even
  those that someone else has eased. They still stand, and no longer block. If that kind will still
  block, the form says why. Taking the trouble back forgets the answer.
- The form's badge says "Closed" for a closed section, whatever is reported there. Otherwise it says
  "All clear" just if the section will then be clear. If the walk was made before some other trouble
  or a closure ended, it says "Needs a later walk", and which will leave the section unknown.
  "Trouble met" only describes the report, since trouble on an earlier walk may have faded already.
- Trouble that's reported late stands, even if someone has walked by since. They weren't shown it.
- "It's gone" asks for one confirmation, which names the trouble and the section. That saves an
  ordinary report for the first walk that the row lists. It has that one section, with that trouble
  gone and nothing met. The hiker stays on the table, whose search, filters and order don't change,
  and their unsent answers for that walk are kept.
- Its walk is dated when "It's gone" was pressed, by the server's clock, however late it's confirmed
  or sent again. So it's refused 14 days after the press. If the confirmation was slow to open, the
  date may be early by up to that wait, but is never before the trouble was last seen.
- The confirmation shows the row's sightings as the form does: how many there are, when the last was,
  their notes, of which all but the newest three are folded, and whether any of them blocks. If there
  are several, it says that they'll all be reported gone. It doesn't change while it's open.
- If a row's older sightings have gone or come back since it was drawn, "It's gone" asks nothing. The
  table is brought up to date, and the hiker is asked to look again.
- Pressing "It's gone" needs a connection, since the confirmation fetches that row's sightings and
  their notes. If its report can't be saved, it stays open and says why, and can be sent again.
  If it's saved and the row stays, the hiker is told that its reports changed in the meantime.
- The Trouble table's search lists a row just when each typed word is part of the name of its trouble,
  its section or one of its walks, in upper or lower case. It reads nothing else.
- Sorted by Lifetime, the Trouble table has what fades soonest first, and what stays until reported
  gone last, or the reverse. That column's filter only tells those two sorts of trouble apart.
- The Trouble table says "Blocks the way" or else "Not known to block".
- The age under a troubled section is its latest sighting's, and under a blocked one it's that of
  the latest sighting that still blocks. Under a clear one it's the latest walk's, and under a
  closed one it's that of the latest start among the closures in force.
  An unknown one reads "Reopened", with the age of its last closure's end. If it has had none, or
  trouble has faded since, it has the age of the sighting that faded last.
- A blocked section's strip names just the trouble that blocks. The walk's page, the form and the
  Trouble table have all of its trouble and say which blocks, as they do for a closed section.
- A closure has a reason of 1 to 200 characters. It starts now or later, and lasts until a time
  after its start or until it's lifted. It's in force at its start, and not at its end. A start
  that's left blank is the time of saving, and one that has passed is refused, however recently.
- Closures may overlap, and any steward lifts them, one at a time, after a confirmation. One that's
  lifted before it starts counts for nothing. Lifting one that has ended changes nothing.
- A walk's page gives everyone the reason and times of each closure in force or to come, in order of
  their starts. A closed section can be reported on as usual.
- A walk reads "Closed at" its first closed section, or else "Blocked at" its first blocked one, and
  either counts only under "No way through". Otherwise it counts as troubled if any section is, and
  otherwise as unknown if any section is. Its totals count each section once, as its strip shows it.
- Walks can share a section, and then share its name, length, reports and closures.
- Taking a section out of a walk, or removing a walk, keeps the sections, their reports and their
  closures. Those show again if they're added to a walk.
- No two kinds have the same name. A retired kind can only be reported where it already stands.
- A report can be withdrawn. It then counts for nothing, so its trouble goes, trouble that only it
  cleared comes back, and sightings that only it eased block again. Only its author and stewards can
  still read it, and that can't be undone.
- A newcomer may clear trouble, and disabling someone leaves their reports in force.
- From any report, a steward can withdraw all of its author's reports in one step, after a
  confirmation that gives the name and how many are in force. That includes any that were saved
  while the confirmation was open. Those that were already withdrawn stay as they were.
- Clearing or easing trouble that has just been withdrawn is accepted, and left out of the report.
- In a sentence, the last minute is "just now". Under a strip and in the Trouble table it's "now".
- A walk's, a section's or a kind's name has up to 60 characters, and a note or a description 500.
  A section is 0.1 to 999 km long.
