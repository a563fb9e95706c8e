# Trail Trouble That Lingers

Hikers pool trail conditions on a diagram where mud fades with time, and a fallen tree stays until someone reports it gone. Anyone can see each walk as a strip of clear, troubled and unknown sections, with the age of the evidence under each. Hikers sign in to report, and stewards list the walks and the kinds of trouble. NOTES.md has the rules.

## Starting it
It's written in Stet. Its tests and `stet run --watch` need Node 22.15 or later, and some tests need Chromium.

    ADMIN_EMAIL=you@example.com ADMIN_PASSWORD=… stet run --watch    # serves http://127.0.0.1:8081
    stet prove --thorough && stet test --thorough --scripts          # checks everything

Sign in as that admin, who is also a steward. In the Guide, press "Start with the usual kinds", and then add a walk. Anyone can join as a hiker, with a code that's mailed to them, which `stet run` prints. Admins make stewards on the People screen, and can demote or disable each other.

## How it works
A section's condition is never saved. Only reports are, and src/evidence.stet works out what they add up to each time that they're read. A report can't say "clear everything". It names each sighting that's gone, so one that was saved in the meantime survives, whichever arrived first.

Start reading there, and go on to src/state.stet for the data and its rules, and src/access.stet for who may see what. The screens are in site/src/, and the .tests files in src/ drive them against the real server.

With 30 walks and 20,000 reports, the server took under 70 MB, and about 70 ms to work out every strip. That time grows with the number of reports that have ever met or cleared trouble.

## What's proved, and what's only tested
Given a section's reports, it's proved that:
- The trouble that stands is exactly what someone met, nobody has reported gone, and hasn't reached its time to fade.
- A new report leaves every sighting that it doesn't name.
- The section is clear only if a walk found nothing wrong once all its trouble had ended, and unknown only if there's no such walk.
- Waiting never makes it clear.

For every change that the server can make, it's proved that:
- Only a steward changes the walks, sections and kinds, and no section or kind is erased.
- Nobody reports in someone else's name, or dates a walk in the future.
- A report is never rewritten or erased, and only its author or a steward withdraws it.
- A report only clears trouble that was already saved for that section, and seen no later than its own walk.

It's also proved that sending a report saves as gone just the sightings that were sent, and that the one function that can read a saved name gives none when nobody is signed in. The proofs about saved data take Stet's store on trust.

Everything else is only tested. That includes finding a section's reports and leaving out withdrawn ones, turning a lifetime into a time to fade, accepting a valid report, hiding withdrawn reports, authors and email addresses in each reply, and surviving crashes and lost replies. Nothing about the page is proved, so it's only tested that the strip draws what the server says, and that the form names just the sightings that it showed.

Nothing can check that a hiker tells the truth. Anyone who joins can clear trouble, and the remedy is for a steward to withdraw the report and disable the account.

## Stet's parts
The page uses Stet's look, data_table, sortable, dialog, toasts, menus, combobox, relative_time, avatar and icons. It leaves out tooltips, since hikers are on phones, and each section of a strip links to its details instead. It leaves out tabs, since the first screen's buttons only filter one list. People is the starter's own list.

## Putting it online
Stet's pages are experimental, and `stet doc KNOWN.pages` lists their known bugs.

For a hosting service, run `stet release --verify --target x86_64-linux-gnu` and then `stet deploy docker`, which adds a Dockerfile and out/backup. Ship everything in out/, and give it these settings. `stet doc DEPLOY BACKUPS` has the rest.
- HOST=0.0.0.0 serves other machines, and PORT is 8080 by default. HOSTS lists the names that people call it by, separated by commas, such as notes.example.com or a router's nas.lan or nas.fritz.box. The server refuses any other, apart from an address or a local name such as localhost.
- STET_BEHIND_PROXY=https says that a proxy in front of it handles TLS. With no proxy, as on a local network, set it to `none`. Passwords and cookies then travel unencrypted.
- DATA is the folder that it saves in, which has to be on a disk that lasts. After the first start, set DATA_THERE=1, so that it won't start empty if that disk is missing. Back it up with `out/backup --from FOLDER --to NEW_FOLDER`, and never with cp.
- ADMIN_EMAIL and ADMIN_PASSWORD add an admin. Use an address that's yours, since its mail can reset the password. If no admin can sign in, a new address adds another.
- SMTP is the mail relay's HOST:PORT, and SMTP_LOGIN is user:password@HOST if it needs a login. MAIL_FROM is the sender's address, and SITE_URL is where a mail's links lead.
