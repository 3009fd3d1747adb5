# Reviews

## 2027-01-08, at 38a0eff

**I found no bug.**

### What I tried
I read the server and the page, and used the built server, Chromium and scenes that aren't committed.
- A visitor and an unlinked account, on the queries, pages and changes of someone else's job and policy.
- The limits of dates and amounts, blank and hidden characters, and the longest names.
- One policy submitted 12 times at once, 30 withdrawals racing a reinstatement, a lost reply and a kill.
- Verify, Edit, Withdraw and the cancellation's form, while someone else changed the policy. Each was stopped.
- Certificates that were replaced, empty, of other formats, and at and over 10 MB.
- The first release's data (cec3bcb), with duplicates and a certificate, opened by this release.
- 3,000 jobs against a day-by-day count. Each list and screen that I opened took under a second.
- Formulas in the download, midnight in Honolulu, printing, and widths from 390 to 1,366 pixels.

### For the owner to decide
None of these breaks a rule, but each could hurt someone. The first four can hide a shortfall.
1. **A cancelled policy can come straight back, with no hint to the reviewer.** GL-1 is cancelled after June 30, and the subcontractor submits GL-1 again from July 1. The new entry's screen doesn't mention the cancellation, and the old certificate would fit its dates. Once it's verified, the job's 184 short days are gone. Should that screen point to the cancelled entry?
2. **Look-alike numbers count twice.** PL-1 at $1,000,000 was entered again with a Cyrillic Р. Both were verified, and a job that needs $2,000,000 was fully covered. README.md leaves this to the office, but the two look the same.
3. **An umbrella from an earlier release can count over a policy that it was never verified for.** In the first release, X-1 was edited into another insurer's Y-2, and only Y-2 was verified again. After the upgrade its umbrella still counts, and nothing warns of it. NOTES.md says so, but README.md's steps for upgrading don't.
4. **A duplicate from an earlier release still counts twice,** with a warning on the Jobs screen, as README.md says. If the office cancels one of the two by mistake, it can't withdraw that until it has corrected or deleted the other.
5. **On a tablet, the missing amount is out of sight.** At 820 pixels, Gaps and a job's "Days that fall short" have to be scrolled sideways to reach Missing and Status. The ticket asked only for the tables of jobs and policies, which fit. At 1,180 pixels, the office's table of policies cuts off "Verified, not counting".
6. **A history gives only the name that a person chose.** A subcontractor who joined as "Admin" has entries that read just like the admin's. They gain no rights by it.
7. **Searching for an amount as it's shown finds nothing.** "$250,000" finds no row in Gaps, though "250,000" does. The dollar sign does the same in Policies and Jobs.

## 2027-01-08, at 3b1f01a

**I found no bug.** I looked where the review above didn't, and its seven points still stand, since the code hasn't changed.

### What I tried
I read the code, and used the built server, Chromium and a test that isn't committed.
- Accounts: inviting twice, joining when invited, old and withdrawn links, odd addresses, the office against an admin, two admins demoting each other at once, and a restart with another ADMIN_EMAIL.
- Open tabs whose user was disabled or unlinked, or whose server was down. Someone else signing in over a half-filled form, Back after signing out, and requests from another site's page.
- Back with a dialog open, double clicks, renewing twice, an umbrella made ordinary, two people editing one job, half-typed company names, and random steps in two tabs.
- Slow uploads while moving between policies, one file on three policies with one then deleted, and Verify after a file of the same name replaced the certificate.
- A mail relay that was down across a restart, or that hung, deferred or refused. The good addresses still got their mail.
- The data's files cut short or altered, a linked or missing folder, and a second server on one folder. Each time the data was whole, or the server refused to start or to send the damaged certificate.
- Filters on names with commas and quotes, a sorted download of six pages, a job of 300 years, and scrolling and printing a job with over 100 stretches.
- 1,200 subcontractors, 12,000 jobs and 24,000 policies. Each list opened within two seconds.

I couldn't try README.md's backup, since `stet deploy` needs a tool that this toolchain doesn't have.

### For the owner to decide
None of these breaks a rule, but each could hurt someone. The worst comes first.
1. **A subcontractor can destroy the certificate that the office verified.** Ann can't delete her verified GL-1, but she can replace its certificate with a blank PDF. It then waits for review, as it should, but the verified file is gone from the server, and the history has only its name. Should the office keep that evidence for a later claim?
2. **One slip in a menu makes a subcontractor an admin.** Under People, "Change role to Admin" is just above "Disable", and acts with no question. Ann could then see every company, verify her own policies and demote the other admins. Changing her back leaves her linked to no company.
3. **Someone who isn't linked is told that nothing is short.** Ann had Gaps open when the office unlinked her. It changed to "No job falls short today or later", though her company's jobs still did. Only the Jobs screen says that an account isn't linked.
4. **Sending an invitation again can unlink the person.** There's no button to resend one, so the office fills in "Invite someone" again. Under People, "Works for" starts blank, and leaving it so silently drops the company that the first invitation gave.
5. **A certificate that's chosen during an upload is ignored, with no message.** On a slow line, choose the wrong file for a policy and then at once the right one. The wrong one is attached, and only its name on the screen shows that.
6. **The office isn't told when an invitation can't be delivered.** The relay refused an address for good, after the server had accepted the invitation. Only the server's log says so.
