# Reviews

## 2027-01-08, at 38a0eff

**I found no bug.**

### What I tried
I read the server and the page, and used the built server, Chromium and scenes that aren't committed.
- A visitor and an unlinked account, on the queries, pages and changes of someone else's job and policy.
- The limits of dates and amounts, blank and hidden characters, and the longest names.
- One policy submitted 12 times at once, 30 withdrawals racing a reinstatement, a lost reply and a kill.
- Verify, Edit, Withdraw and the cancellation's form, while someone else changed the policy. Each was stopped.
- Certificates that were replaced, empty, of other formats, and at and over 10 MB.
- The first release's data (cec3bcb), with duplicates and a certificate, opened by this release.
- 3,000 jobs against a day-by-day count. Each list and screen that I opened took under a second.
- Formulas in the download, midnight in Honolulu, printing, and widths from 390 to 1,366 pixels.

### For the owner to decide
None of these breaks a rule, but each could hurt someone. The first four can hide a shortfall.
1. **A cancelled policy can come straight back, with no hint to the reviewer.** GL-1 is cancelled after June 30, and the subcontractor submits GL-1 again from July 1. The new entry's screen doesn't mention the cancellation, and the old certificate would fit its dates. Once it's verified, the job's 184 short days are gone. Should that screen point to the cancelled entry?
2. **Look-alike numbers count twice.** PL-1 at $1,000,000 was entered again with a Cyrillic Р. Both were verified, and a job that needs $2,000,000 was fully covered. README.md leaves this to the office, but the two look the same.
3. **An umbrella from an earlier release can count over a policy that it was never verified for.** In the first release, X-1 was edited into another insurer's Y-2, and only Y-2 was verified again. After the upgrade its umbrella still counts, and nothing warns of it. NOTES.md says so, but README.md's steps for upgrading don't.
4. **A duplicate from an earlier release still counts twice,** with a warning on the Jobs screen, as README.md says. If the office cancels one of the two by mistake, it can't withdraw that until it has corrected or deleted the other.
5. **On a tablet, the missing amount is out of sight.** At 820 pixels, Gaps and a job's "Days that fall short" have to be scrolled sideways to reach Missing and Status. The ticket asked only for the tables of jobs and policies, which fit. At 1,180 pixels, the office's table of policies cuts off "Verified, not counting".
6. **A history gives only the name that a person chose.** A subcontractor who joined as "Admin" has entries that read just like the admin's. They gain no rights by it.
7. **Searching for an amount as it's shown finds nothing.** "$250,000" finds no row in Gaps, though "250,000" does. The dollar sign does the same in Policies and Jobs.
