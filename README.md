# Trail Trouble That Lingers

Hikers pool trail conditions on a diagram where mud fades with time, and a fallen tree stays until someone reports it gone. Anyone can see each walk as a strip of clear, troubled, blocked, closed and unknown sections, with the age of the evidence under each. Hikers sign in to report, by a walk's form or by "It's gone" in the Trouble table. Stewards list the walks and the kinds of trouble, and close sections. NOTES.md has the rules.

## Starting it
It's written in Stet. Its tests and `stet run --watch` need Node 22.15 or later, and some tests need Chromium.

    ADMIN_EMAIL=you@example.com ADMIN_PASSWORD=… stet run --watch    # serves http://127.0.0.1:8081
    stet prove --thorough && stet test --thorough --scripts          # checks everything

Sign in as that admin, who is also a steward. In the Guide, press "Start with the usual kinds", and then add a walk. Anyone can join as a hiker, with a code that's mailed to them, which `stet run` prints. Admins make stewards on the People screen, and can demote or disable each other.

## How it works
A section's condition is never saved. Only reports and closures are. Each time that they're read, src/evidence.stet works out what the reports add up to, and src/conditions.stet lays the closures over that. A report can't say "clear everything". It names each sighting that's gone or eased, so one that was saved in the meantime survives, whichever arrived first.

The Trouble table has no sightings to name, so each row has a stamp: the id of its latest report, and a digest of them all. Pressing "It's gone" trades that for the sightings that the row stood for, and the server's time. The confirmation shows those sightings, and sends them as gone in an ordinary report that has that time.

Start reading there, and go on to src/state.stet for the data and its rules, and src/access.stet for who may see what. The screens are in site/src/, and the .tests files in src/ drive them against the real server.

With 30 walks and 20,000 reports, the server took about 85 ms to work out every strip. That time grows with the number of reports that have ever met or cleared trouble, and of closures, where 10,000 added 40 ms. Before closures and blocking were added, it took under 70 MB.

### Limits
- The first screen and the Trouble table are sent one line for each kind of trouble on a section, and no sightings, notes or reasons. A walk's own page is sent every note that stands, and its form also gets those that faded in the last 14 days. So a few accounts can still swamp those two: on a walk of 12 sections, 15 of the longest reports made the page 2.6 MB and the form 2.8 MB, while the first screen stayed at 14 KB.
- "It's gone" fetches its row's sightings, which take about 170 bytes each, and their notes. For a row of 20,000 with short notes, that was 3.6 MB, and Chromium opened the confirmation in 0.3 s. With the longest notes it was 43 MB, and took 1.6 s. Confirming took about half a second either way.
- The server still reads every note to work out a strip. With 80 MB of them the first screen took 0.2 s, and with 300 MB it failed, since a request may only use 256 MiB.
- Withdrawing all of an account's reports is one change, and other saves wait for it. That took 3 s for 20,000 reports, and 10 s for 36,500 longer ones, which is a year's allowance. Past a request's limits of 10 s of CPU and 256 MiB, it's refused and withdraws nothing.

## What's proved, and what's only tested
The proofs take Stet's store on trust. They say nothing of a call that panics, or that the server turns away as too large.

They also take a walk's time on trust. The form's "Just now" is dated when it arrives, so one that's sent late counts as a later walk, and can make a section clear. The form asks about the time after 15 minutes, which is only tested.

### What the server sends
From the saved reports and closures to the reply (src/evidence, visits, closures and conditions.stet), it's proved that:
- Every walk is sent, with its own sections in order.
- A section's trouble is exactly what someone met there, nobody has reported gone, and hasn't reached its time to fade. The first screen gets each such kind once, and a walk's own page gets every such sighting.
- Each kind of trouble is sent with the time of its latest sighting.
- A kind blocks just when one of its standing sightings was answered "No", and no report in force has eased that with a "Yes". It's also sent with the time of the latest one that blocks.
- A section is closed just when one of its closures is in force, whatever the reports say. It then has the latest of their starts, and its trouble is still sent.
- A walk's page gets the reason and times of just the closures on its sections that are in force or to come.
- A section is clear only if a walk found nothing wrong once all its trouble had ended, and it hasn't been closed at any time since. It has that walk's age.
- The form is sent just the sightings that stand, and those that faded in the last 14 days and haven't been reported gone.
- "It's gone" is given only sightings of its kind that stand on its section, newest first, with whether any of those blocks, and the server's time. That they're just the ones that its row showed rests on the row's stamp, and is only tested.
- An unknown section has the age of its last closure's end. If it has had none, or trouble has faded since, it has the age of the sighting that faded last.

Given a section's reports, it's also proved that:
- A new report leaves every sighting that it doesn't name as gone.
- A sighting that blocks goes on blocking through any new report that doesn't name it as gone or eased.
- Waiting never makes the section clear, whether it's trouble or a closure that runs out.

Finding a section's latest walk that met and cleared nothing is only tested. A slip there could leave a clear section unknown, or give it too old an age, but couldn't hide trouble or make a section clear.

That no withdrawn report is counted is checked on every call. It's only tested that these queries answer at all, how much of a lifetime they say is left, the order of the closures, and that what the first screen and the Trouble table are sent doesn't grow with the sightings.

### What's saved
For every change that the server can make (src/state.stet), it's proved that:
- Only a steward, which is a rank above a new account's, changes the walks, sections and kinds, and no section or kind is erased.
- Nobody reports in someone else's name, or dates a walk in the future.
- Each new report has the id of a form that its author has saved no other report from, even one that's been withdrawn.
- A report is never rewritten or erased, and isn't withdrawn when it's first saved.
- Only its author or a steward withdraws it, in their own name, and that's never undone or replaced.
- A report only clears or eases trouble that was already saved for that section, and seen no later than its own walk. It only eases a kind that it met there and answered "Yes" to.
- Only a steward makes or lifts a closure, and no change that saves or withdraws a report touches one.
- A new closure doesn't start in the past, and any end is after its start. It's never edited or erased, and is only lifted once, at that moment, and before it has ended.

That only a steward sets someone else's name is checked at each change, and isn't proved. Rows that another release saved aren't checked against any of these.

For sending and withdrawing a report (src/reports.stet), it's proved that:
- A report is accepted just when it's valid, its form hasn't been saved before, and its author hasn't used up the day's allowance. Valid means that its walk was in the last 14 days, it has at least one of that walk's sections and no others, and it repeats nothing. It can only meet a retired kind where that still stands, and only clear or ease what the rules above allow.
- The allowance never stops an account that has saved no report for 24 hours.
- A report is saved with the sections, trouble, Yes or No, notes and time that were sent, and no other report changes.
- Lasting trouble gets no time to fade. Other trouble fades one lifetime after the walk.
- What's saved as gone or eased is just what was sent, apart from sightings that have been withdrawn.
- A report that has one section, and names only one kind as gone, leaves standing every other kind, and all trouble on other sections.
- A report's author or a steward can always withdraw it.
- Withdrawing all of an account's reports leaves none of them in force, leaves those that were already withdrawn as they were, and changes nobody else's.
- Saving a report reads no more sections' histories than it has sections, which limits how long other saves wait.

For closures (src/closures.stet), it's proved that one is accepted just when its section exists and its times are valid, that it's saved as it was sent, and that lifting one leaves it out of force and changes no other. A reason's length is checked as each call is read.

When the allowance runs out (src/allowance.stet) is otherwise only tested. So are surviving crashes and lost replies, the name and count that a steward confirms, and that a hiker can't withdraw all of their own reports in one step.

### Who sees what
It's proved that the one function that can read a saved name gives none when nobody is signed in, and that the logbook of everyone's reports lists a withdrawn one only for its author or a steward.

The rest is only tested, including signing in, who may give a role or disable an account, and that a walk's "Latest reports" leaves out withdrawn ones. Tests in src/access.tests play a scene twice with different secrets, to check that an outsider's replies don't depend on what a withdrawn report said, on who wrote a report, or on an email address. They don't compare how long a reply takes, and they leave out a report whose trouble was cleared before it was withdrawn (the exception in NOTES.md). A closure isn't saved with any steward's name or id.

### The page
In site/src/questions, answers, tick_off and summary.stet, it's proved that:
- Of the sightings that the form is sent, a kind's question has just those that stand, and those that stood at the time of an earlier walk and have faded since. Each listed kind that has any gets a question, and a retired one can only be met there if it stands.
- A section that's just been ticked has nothing marked as gone or eased. Answering Gone marks just the sightings that it's given as gone, Yes marks just the blocking ones as eased, and no other answer marks any.
- The form's report has each ticked section of the walk, and none that isn't ticked. That it leaves out one that has since left the walk is only tested.
- That report is made just when each of its notes has at most 500 characters, and it has them as they were typed.
- For each section, that report has just the trouble that was picked. It clears or eases just the marked sightings that stood at the time of the walk.
- The report for "It's gone" has its confirmation's id, time, walk and one section, so it's the same however late it's sent. Nothing is met or eased, and what's gone is just that confirmation's sightings.
- No screen sends a report that was put together in another way, though that rests on Stet's experimental model of a page.
- A blocked section's age is the latest of the blocking times that it's sent.
- A walk reads "Clear all the way" just when it has sections and all are clear.
- A walk counts as closed just when one of its sections is. Failing that, the same goes for blocked, and then for troubled.

That the form's "All clear" badge foretells the strip is only tested, though two parts of it are proved. The times at which a section's trouble and closures ended are enough to tell whether a clean walk makes it clear. And the badge follows the times and the trouble that it's given, or says "Closed" for a closed section. A report that's saved in the meantime can still change the strip.

The screens themselves are only tested. That includes:
- That the strip draws what the server says, the words of a walk's other headlines, and which filter counts it.
- That no kind is asked about twice, that Gone and Yes cover the sightings that are drawn, and what the form's warnings say.
- That unsent answers come back from the device as they were, with notes of any length.
- That a form or a confirmation keeps its id when it's sent again, and a blank form gets a new one. Saving each just once rests on this.
- That a confirmation is made from the row that was pressed, has the time of that press, and shows the sightings that it will clear. That confirming late makes nothing more clear rests on this.
- Which rows the Trouble table's search lists, how its headings sort, and that it keeps its search, filters and order.

Nothing can check that a hiker tells the truth, and the server can't tell what their form showed. Anyone who joins can block a section, or clear or ease trouble, and the remedy is for a steward to disable the account, and then press "Withdraw all by this author" on any of its reports.

## Stet's parts
The page uses Stet's look, data_table, sortable, dialog, toasts, menus, combobox, relative_time, avatar and icons. It leaves out tooltips, since hikers are on phones, and each section of a strip links to its details instead. It leaves out tabs, since the first screen's buttons only filter one list. People is the starter's own list. The Trouble table places data_table's parts itself, with that package's class names, since its Toolbar can't label the search box. In a sentence, site/src/ago.stet takes relative_time's place for the first minute, since that can't say "just now". The report form keeps its answers in a storage slot, since drafts.Autosave doesn't keep a Map.

## Putting it online
Stet's pages are experimental, and `stet doc KNOWN.pages` lists their known bugs.

For a hosting service, run `stet release --verify --target x86_64-linux-gnu` and then `stet deploy docker`, which adds a Dockerfile and out/backup. Ship everything in out/, and give it these settings. `stet doc DEPLOY BACKUPS` has the rest.
- HOST=0.0.0.0 serves other machines, and PORT is 8080 by default. HOSTS lists the names that people call it by, separated by commas, such as notes.example.com or a router's nas.lan or nas.fritz.box. The server refuses any other, apart from an address or a local name such as localhost.
- STET_BEHIND_PROXY=https says that a proxy in front of it handles TLS. With no proxy, as on a local network, set it to `none`. Passwords and cookies then travel unencrypted.
- DATA is the folder that it saves in, which has to be on a disk that lasts. After the first start, set DATA_THERE=1, so that it won't start empty if that disk is missing. Back it up with `out/backup --from FOLDER --to NEW_FOLDER`, and never with cp.
- ADMIN_EMAIL and ADMIN_PASSWORD add an admin. Use an address that's yours, since its mail can reset the password. If no admin can sign in, a new address adds another.
- SMTP is the mail relay's HOST:PORT, and SMTP_LOGIN is user:password@HOST if it needs a login. MAIL_FROM is the sender's address, and SITE_URL is where a mail's links lead.
