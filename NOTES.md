# Notes

## Open questions about the spec

1. **"A later walk": later than the trouble, or than its expiry?** We take it as the expiry. A walk
   that was made while the mud still stood, and didn't report it gone, never makes the section clear.
2. **Does "clear" expire?** The spec gives it no lifetime, so it doesn't. Its age is always shown.
3. **Does a new lifetime apply to trouble that's already reported?** We say no. Otherwise one edit
   could make every fallen tree vanish, or bring back last month's mud.
4. **May a mistaken report be taken back?** The spec is silent, and we say yes. That's the one way
   for lasting trouble to go without anyone reporting it gone.

## Rules that must always hold

Who may see and do what:

- A **visitor** needs no account. They see every walk, its trouble and its reports, but nobody's name.
- A **hiker** is anyone who has signed in. They also see who wrote each report, write reports in
  their own name, and withdraw their own.
- A **steward** also lists the walks, their sections and the kinds of trouble, withdraws anyone's
  report, and invites or disables hikers. Nobody below a steward sees an email address.
- An **admin** is a steward who also gives out roles.

What the diagram says:

- Trouble that lasts until cleared stays until someone reports it gone, however long that takes.
- Trouble with a lifetime stays for just that long after it was seen, unless it's reported gone first.
- A section with any trouble standing is shown as troubled.
- An all-clear removes only the trouble that its author was shown. A report that was saved in the
  meantime survives, even if it's of the same kind.
- Nobody clears trouble that was seen after their own walk, or on a section that they didn't walk.
- When a section's last trouble expires, the section becomes unknown. Waiting never makes it clear.
- A section is clear only if a walk found nothing wrong there, once all of its trouble had ended.
- A section that nobody has walked is unknown.

What's saved:

- No walk is dated in the future.
- A report is never rewritten or erased. It can only be withdrawn, by its author or a steward.
- A section or a kind of trouble is never erased, so old reports always make sense.

## Other rules that a user would notice
