# Notes

## Rules that must always hold

Who may see and do what:

- A **visitor** needs no account. They see every walk, its trouble and its reports, but nobody's name.
- A **hiker** is anyone who has signed in. Only they are sent who wrote each report and the report
  form's data, and get "It's gone". They write reports in their own name.
- A **steward** also lists the walks, their sections and the kinds of trouble, and invites or
  disables hikers. Nobody below a steward sees an email address.
- An **admin** is a steward who also gives out roles.

What the diagram says:

- Trouble stands until it's reported gone or, if it has a lifetime, for just that long after it was
  seen.
- A report removes or eases only the sightings that its author was shown when they pressed Gone, Yes
  or "It's gone", faded or not. Every other survives, even one of the same kind that was saved in the
  meantime. "It's gone" removes just those that its row stood for and its confirmation showed.
- Nobody clears or eases trouble that was seen after their own walk, or on a section that they
  didn't walk.
- A section is closed while any of its closures is in force, and no report or withdrawal opens it.
  Otherwise it's blocked while a blocking sighting stands there uneased, and otherwise troubled while
  any trouble stands. Easing removes no trouble.
- A section is clear only if a walk found nothing wrong there, once all of its trouble and its
  closures so far had ended. Otherwise it's unknown, as it is if nobody has walked it.
- Waiting never makes a section clear, whether it's for trouble to fade, for a closure to end, or to
  confirm "It's gone".
- What the first screen and the Trouble table are sent doesn't grow with the number of sightings or
  the length of their notes.

What's saved:

- One filling-in of the form, or one confirmation of "It's gone", is at most one report, however
  often it's sent.
- No walk is dated in the future.
- An unsent note is never lost or cut because of its length.
- A report starts in force, and is never rewritten or erased. Only its author or a steward withdraws
  it, once, for good, and in their own name. It then counts for nothing, so its trouble goes, and
  what only it cleared or eased is as it was before.
- No reply depends on what a withdrawn report said, unless it goes to its author or a steward. The
  exception is another report that had already cleared its trouble, whose "Tree gone from Ford"
  stays readable.
- Only a steward withdraws all of an account's reports. That leaves none of them in force, and
  changes no other report.
- Only a steward closes a section or lifts a closure, and nobody is told which steward it was. A
  closure is never edited or erased. It can only be lifted, once, and before it has ended.
- A section or a kind of trouble is never erased, so old reports always make sense.

## Other rules that a user would notice

Walks, sections and kinds:

- A walk's, a section's or a kind's name has up to 60 characters, and a note or a description 500.
  A section is 0.1 to 999 km long.
- Walks can share a section, and then share its name, length, reports and closures. Taking it out of
  a walk, or removing a walk, keeps all of those, and they show again if it's added to a walk.
- No two kinds have the same name. A retired kind can only be reported where it still stands, and the
  form only offers "Still there" for it there.
- A lifetime is 1 to 365 days of 24 hours each, counted from the walk and not from the saving. A new
  lifetime applies only to new reports.

The strip:

- A walk reads "Closed at" its first closed section, or else "Blocked at" its first blocked one, and
  either counts only under "No way through". Otherwise it counts as troubled if any section is, and
  otherwise as unknown if any section is. Its totals count each section once, as its strip shows it.
- A blocked section's strip names just the trouble that blocks. The walk's page, the form and the
  Trouble table have all of its trouble and say which blocks, as they do for a closed section.
- The age under a troubled section is its latest sighting's, and under a blocked one it's that of
  the latest sighting that still blocks. Under a closed one it's that of the latest start among the
  closures in force. Under a clear one it's the latest walk's, however old, since clear never fades.
- An unknown section reads "Reopened", with the age of its last closure's end. If it has had none, or
  trouble has faded since, it has the age of the sighting that faded last.
- In a sentence, the last minute is "just now". Under a strip and in the Trouble table it's "now".

Reports:

- A walk can be reported for 14 days, and a report needs at least one section, which may be closed.
- An account can't report once it has saved 100 reports in 24 hours, even withdrawn ones. A long
  report counts as one for each 2,000 characters, and each section, trouble, or cleared or eased
  sighting adds 50 to its notes. No report is refused by this rule for its own length.
- Clearing or easing trouble that has just been withdrawn is accepted, and left out of the report.
- From any report, a steward can withdraw all of its author's reports in one step, after a
  confirmation that gives the name and how many are in force. That includes any that were saved
  while the confirmation was open.

The form's questions:

- The form asks one question for each kind on a section, so two trees there are one question. It
  starts at "Not sure", which leaves the trouble standing. "Still there" is a new sighting, with a
  lifetime of its own. "Gone" covers each sighting that the question showed.
- For an earlier walk, the form also asks about trouble that stood at that time, has faded since,
  and hasn't been reported gone. It says that it has faded. If the walk's time is changed after Gone
  was pressed, the report leaves out the sightings that didn't stand at the new time.
- With each trouble that's picked or is "Still there", the form asks "Could you get past it?". "No"
  makes the new sighting a blocking one. "Not sure", where it starts, neither blocks nor eases, and
  older reports and kept answers count as that. The logbook gives each Yes or No.
- "Yes" eases the blocking sightings that Gone would have covered, even those that someone else has
  eased. If that kind will still block, the form says why. Taking the trouble back forgets the answer.
- The form's badge says "Closed" for a closed section, whatever is reported there. Otherwise it says
  "All clear" just if the section will then be clear. If the walk was made before some other trouble
  or a closure ended, it says "Needs a later walk", and which will leave the section unknown.
  "Trouble met" only describes the report, since trouble on an earlier walk may have faded already.

Keeping and sending the form:

- "Just now" is dated by the report's arrival. If Send is pressed over 15 minutes after the first
  section was ticked, the form offers the time of that tick instead, and asks the hiker to check it.
- A hiker's answers for each walk stay on their device until they send them, cancel or sign out.
  If two tabs have forms for one walk, the device keeps whichever was changed last.
  If a ticked section leaves the walk meanwhile, the report leaves it out, and the form says so.
- Only the Send button sends a report. Enter in a field doesn't. If any note is too long, Send saves
  nothing, and goes to the first such field, which gives the limit.
- A form that opens blank is a new report, whatever it says. One that opens with kept answers, even
  just a note or a time, is the same report as they are. Answers that were kept before forms had ids
  count as never sent.
- Sending answers that are already saved uses no allowance, and saves nothing, even if they've been
  changed or the report has been withdrawn. The hiker is told that it was already saved, and that any
  change needs a new report. The kept answers then go.

The Trouble table:

- The search lists a row just when each typed word is part of the name of its trouble, its section or
  one of its walks. Like the first screen's, it ignores case and accents, so "cafe" finds "Café". It
  also finds "1000" for "1,000".
- Sorted by Lifetime, it has what fades soonest first, and what stays until reported gone last, or
  the reverse. That column's filter only tells those two sorts of trouble apart.
- Each row says "Blocks the way" or else "Not known to block".
- "It's gone" needs a connection, and asks for one confirmation. If the row's older sightings have
  gone or come back since it was drawn, it asks nothing. The table is brought up to date, and the
  hiker is asked to look again.
- The confirmation names the trouble and the section, and shows the row's sightings as the form does:
  how many there are, when the last was, their notes, of which all but the newest three are folded,
  and whether any of them blocks. If there are several, it says that they'll all be reported gone. It
  doesn't change while it's open.
- Confirming saves an ordinary report for the first walk that the row lists. It has that one section,
  with that trouble gone and nothing met. The hiker stays on the table as they had set it, and keeps
  their unsent answers for that walk.
- That report is dated at the press, by the server's clock, however late it's confirmed or sent
  again. So it's refused 14 days after the press. If the confirmation was slow to open, the date may
  be early by up to that wait, but is never before the trouble was last seen.
- If it can't be saved, the confirmation stays open and says why, and can be sent again. If it's saved
  and the row stays, the hiker is told that its reports changed in the meantime.

Closures:

- A closure has a reason of 1 to 200 characters. It starts now or later, and lasts until a time
  after its start or until it's lifted. It's in force at its start, and not at its end. A start
  that's left blank is the time of saving, and one that has passed is refused, however recently.
- Closures may overlap, and any steward lifts them, one at a time, after a confirmation. One that's
  lifted before it starts counts for nothing. Lifting one that has ended changes nothing.
- A walk's page gives everyone the reason and times of each closure in force or to come, in order of
  their starts.
