# Trail Trouble That Lingers

This is a web app in which hikers pool trail conditions. Mud fades with time, and a fallen tree stays until someone reports it gone.

Anyone can see each walk as a strip of clear, troubled, blocked, closed and unknown sections, with the age of the evidence under each. Hikers sign in to report what they found, on a walk's form or by pressing "It's gone" in the Trouble table. Stewards list the walks and the kinds of trouble, and close sections. SPEC.md is the brief, and NOTES.md has the rules.

## Your first report
You need Stet and Node 22.15 or later. This starts an empty server, which saves its data in tmp/example:

    DATA=tmp/example ADMIN_EMAIL=you@example.com ADMIN_PASSWORD=a-long-password stet run

1. Open http://127.0.0.1:8080, press **Sign in or join**, and sign in with that address and password. You're an admin, and so also a steward and a hiker.
2. Go to the **Guide**, and press **Start with the usual kinds**.
3. Go to **Walks**, and press **Add a walk**. Name it Loop, and press **Next: its sections**.
4. Add the sections Ford, Wood and Ridge, giving each a length of 2 km and pressing **Add section**.
5. Press **See its strip**. All three sections are unknown, since nobody has walked them.
6. Press **Report your walk**, and tick Ford and Wood. Under Wood, press **Mud**. Then press **Send report**.

The strip now reads:

| 1 Ford | 2 Wood | 3 Ridge |
|-|-|-|
| Clear | Mud | Unknown |
| now | now | no reports |

In four days the mud will fade, and Wood will be unknown until someone walks it again. To start afresh, stop the server and delete tmp/example.

Other people join as hikers with a code that's mailed to them, which `stet run` prints instead. Admins make stewards on the People screen, and can demote or disable each other.

## How it works
A section's condition is never saved. It's worked out from the reports and closures each time that it's read. A report can't say "clear everything". It names each sighting that's gone, so one that was saved in the meantime survives.

The server is in src/. Start with evidence.stet, which says what a section's reports add up to, and strips.stet, which lays the closures over that. The data and its rules are in state.stet, and who may see what is in access.stet. The screens are in site/src/, and the .tests files in src/ drive them against the real server.

`stet run --watch` rebuilds the app as you edit it. This checks everything, and some of its tests need Chromium:

    stet prove --thorough && stet test --thorough --scripts

## What's proved, and what's only tested
These are proved of what the server sends:
- A section's trouble is exactly what someone met there, nobody has reported gone, and hasn't faded. It blocks just while it has a sighting that someone couldn't get past, and that no report has eased. A hiker eases a sighting by saying that they got past it.
- A section is closed just while one of its closures is in force.
- A section is clear only if a walk found nothing wrong once all its trouble had ended, and it hasn't been closed since.
- The one function that can read a saved name gives none to a visitor. The logbook of everyone's reports lists a withdrawn one only for its author or a steward.

These are proved of every change that the server can save:
- Only a steward changes the walks, sections, kinds or closures.
- Nobody reports in someone else's name, dates a walk in the future, or saves two reports with one form's id.
- A report only clears or eases trouble that was seen on its own sections, no later than its walk.
- A report is never rewritten or erased, and only its author or a steward can withdraw it.

Given a section's reports, it's proved that waiting never makes it clear, and that a new report leaves every sighting that it doesn't name as gone.

It's also proved that a valid new report is accepted unless its author's daily allowance is used up, and that it's saved with the sections, trouble, notes and time that were sent. In the page, it's proved that the form's report has just the trouble that was picked, and clears only sightings that were marked as gone. The report for "It's gone" has its confirmation's time, and clears just that confirmation's sightings.

Two rules are checked each time, and aren't proved. They are that no withdrawn report is counted, and that only a steward sets someone else's name.

The code has smaller claims too. Whatever no claim covers is only tested, including:
- What the screens draw, and therefore that the sightings which a hiker clears are the ones that they were shown.
- That the form's "All clear" badge foretells the strip, and that unsent answers come back from the device.
- That a form or a confirmation keeps its id when it's sent again, and that a confirmation has the time of its press.
- Finding a section's latest walk that met and cleared nothing. A slip there could leave a clear section unknown, or give it too old an age, but couldn't hide trouble.
- Signing in, giving roles, the size of the allowance, and surviving crashes and lost replies.
- That no other reply gives a name, an email address or a withdrawn report to someone who may not see it. How long a reply takes isn't compared.

The proofs take Stet's store, and its experimental model of a page, on trust. They say nothing of a call that panics or is turned away as too large, or of whether rows that another release saved keep the rules. They also trust a walk's time, and a "Just now" that arrives late counts as a later walk.

## Limits
Nothing can check that a hiker tells the truth, and anyone who joins can block a section or clear its trouble. A steward can disable the account, which leaves its reports in force, and then press "Withdraw all by this author" on any of them.

Some things could mislead:
- A late report can bring back a tree that has gone.
- The first screen doesn't show a closure that's to come, and taking a closed section out of a walk gives no warning.
- "Fades in" doesn't say when a block ends.
- If two accounts have one name, a report doesn't tell a steward which of them wrote it.
- Two kinds can look alike if their names differ only in the spaces inside them.
- Long names and links can overflow a narrow screen.

There are limits of size too:
- With 30 walks and 20,000 reports, the server took about 85 ms to work out every strip. That grows with the closures, and with the reports that have ever met or cleared trouble.
- The server reads every note to work out a strip, and a request may only use 256 MiB. So the first screen fails with 900 of the longest reports on one walk, which hold 150 MB.
- A walk's page and its form are sent every note that stands, so a few accounts can swamp them. On a walk of 12 sections, 15 of the longest reports made each over 2.5 MB.
- "It's gone" fetches its row's sightings. For 20,000 with the longest notes, that was 43 MB and took 1.6 s.
- Other saves wait while all of an account's reports are withdrawn. That took 3 s for 20,000 reports, and 10 s for 36,500 longer ones. Past 10 s of CPU or 256 MiB, it's refused and withdraws nothing.

## Stet's parts
The page uses Stet's look, data_table, sortable, dialog, toasts, menus, combobox, relative_time, avatar and icons. It leaves out tooltips, since hikers are on phones, and tabs, since the first screen's buttons only filter one list. People is the starter's own list.

Three parts are worked around. The Trouble table has its own toolbar, since data_table's can't label the search box, so check its look after upgrading Stet. In a sentence, site/src/ago.stet takes relative_time's place for the first minute, since that can't say "just now". The report form keeps its answers in a storage slot, since drafts.Autosave doesn't keep a Map.

## Putting it online
Stet's pages are experimental, and `stet doc KNOWN.pages` lists their known bugs.

For a hosting service, run `stet release --verify --target x86_64-linux-gnu` and then `stet deploy docker`, which adds a Dockerfile and out/backup. Ship everything in out/, and give it these settings. `stet doc DEPLOY BACKUPS` has the rest.
- HOST=0.0.0.0 serves other machines, and PORT is 8080 by default. HOSTS lists the names that people call it by, separated by commas, such as notes.example.com or a router's nas.lan or nas.fritz.box. The server refuses any other, apart from an address or a local name such as localhost.
- STET_BEHIND_PROXY=https says that a proxy in front of it handles TLS. With no proxy, as on a local network, set it to `none`. Passwords and cookies then travel unencrypted.
- DATA is the folder that it saves in, which has to be on a disk that lasts. After the first start, set DATA_THERE=1, so that it won't start empty if that disk is missing. Back it up with `out/backup --from FOLDER --to NEW_FOLDER`, and never with cp.
- ADMIN_EMAIL and ADMIN_PASSWORD add an admin. Use an address that's yours, since its mail can reset the password. If no admin can sign in, a new address adds another.
- SMTP is the mail relay's HOST:PORT, and SMTP_LOGIN is user:password@HOST if it needs a login. MAIL_FROM is the sender's address, and SITE_URL is where a mail's links lead.
