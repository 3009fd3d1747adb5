# Notes

## Rules that must always hold

### Who may see and do what
- **The office** sees everything. It adds subcontractors, says who works for each, enters jobs, and verifies policies or sends them back. It may enter a policy too, and the same person may verify that.
- **An admin** is in the office, and also gives out roles.
- **A subcontractor's people** see their own company's jobs and policies, and nothing of any other's. They submit, edit and renew its policies.
- **Someone who has joined** sees no jobs or policies until the office links them to a company. A visitor can only sign in or join.

### Coverage
- Only verified policies count.
- Ordinary policies that overlap add up.
- An umbrella counts only on days when its underlying policy does. It doesn't carry over to that policy's renewal, so it's entered again over the renewal.
- After a policy's insurer or number changes, no umbrella over it counts until the office has verified that umbrella again.
- A job and a policy each include their first and their last day, so a renewal that starts the day after expiration leaves no gap.
- Every day of a job that falls short is listed once, with the amount that's missing, and no other day is.

### Saved data
- Only the office changes a subcontractor, who works for it, or a job.
- Each job, policy and worker belongs to a subcontractor that's on file, and no subcontractor is ever deleted.
- Only the office verifies a policy or sends it back, and only as it was when they looked at it.
- Editing a policy removes its verification, whoever edits it. So does replacing its certificate.
- Changing a policy's insurer or number is also an edit of each umbrella over it, whoever does it. Each is then waiting for review, even if it was sent back, and changing the name back restores nothing.
- A subcontractor never changes another's policy, and a policy never moves to another subcontractor.
- An umbrella sits on one ordinary policy of the same subcontractor, which can't be deleted or made an umbrella meanwhile.
- No policy counts twice: nobody can give a subcontractor two entries with one number that apply on the same day, whatever their insurers are called.
- Once a policy has been verified, only the office can delete it, even after an edit.
- A policy's revision starts at 1, and goes up by one with each change.
- A policy's history has one entry for each change and no others, and each says who did what, and when. It belongs to the policy's subcontractor, is never rewritten, and goes only when the policy is deleted.
- A subcontractor's people never take it past 500 policies, or a policy past 50 revisions. The office may do both.
- Nothing ends before it starts, and every amount is at least a dollar.

## Other rules
- Amounts are whole US dollars.
- A policy's whole limit counts for each job. Jobs that run at the same time don't share it out.
- A stretch ends where the missing amount changes, so two stretches can touch.
- An amount is at most $100,000,000,000, and a date is in the years 1900 to 2199. Dates in the past are allowed, so that old records can be entered.
- Verifying a policy makes it count on all of its days, including those that have passed.
- Saving a policy unchanged isn't an edit, and keeps its verification.
- A spelling that counts as the same isn't another insurer or number. That, and new dates, a new limit or a new certificate, leave a policy's umbrellas as they are.
- The form for editing a policy that has umbrellas says that another insurer or number means verifying them again.
- When a policy gets another insurer or number, each umbrella's history says who changed the policy under it, when, and from what to what.
- If that would take an umbrella past the quota, a subcontractor's whole edit is refused, and they're told to ask the office.
- An insurer or a number that was changed under an earlier release doesn't put its umbrellas up for review.
- The office has to give a reason to send a policy back, and may do that to a verified one. An edit or a new certificate puts it up for review again.
- A certificate is optional. It's one PDF or picture of up to 10 MB, and each account may store 2 GB of them, or 10,000 files. It's downloaded with the extension of its real format, whatever it was called.
- Only letters and digits tell one subcontractor, insurer or policy number from another, and not their case, width or accents.
- A submission or an edit is refused if its insurer or number has a hidden character that sets the direction of the text.
- If an earlier release let a number in twice, under one insurer or two, neither entry can be verified until one is deleted or corrected, and nor can a policy under them be edited or verified. Both still count if both were already verified, so the Jobs screen warns of each.
- Today is the date on the reader's device. It only decides what's called past or ahead, and a job is open through its last day.
- Two subcontractors can't share a name, unless an earlier release saved them so. One can be renamed.
- A person works for one subcontractor at most, and leaves it if they're moved to the office.
