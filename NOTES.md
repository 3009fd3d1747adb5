# Notes

## Open questions
There are none.

## Rules that must always hold

### Who may see and do what
- **The office** sees everything, and only it changes a subcontractor, who works for it, or a job. An admin is in the office, and also gives out roles.
- **A subcontractor's people** see their own company's jobs, policies and certificates, and submit and edit its policies. They see and change nothing of any other's.
- **Someone who has joined** sees no jobs or policies until the office links them to a company. A visitor can only sign in or join.
- Each job, policy and worker belongs to a subcontractor that's on file. No subcontractor is ever deleted, and no policy moves to another.
- A subcontractor's people never take it past 500 policies, or a policy past 50 revisions. The office may do both.

### Coverage
- A job requires an amount of one or more of the four types, and each is worked out alone. An ordinary policy has exactly one type, and an umbrella has that of the policy under it.
- For each type that a job requires, every day that falls short is listed once, with the amount that's missing, and no other day is.
- Only verified policies count, and those of one type add up on the days that they share.
- A job and a policy each include their first and their last day, so a renewal that starts the day after expiration leaves no gap.
- Nothing ends before it starts, and every amount is at least a dollar.

### Reviews
- Only the office verifies a policy or sends it back, and only as it was when they looked at it.
- Editing a policy or replacing its certificate removes its verification, whoever does it.
- Once a policy has been verified, only the office can delete it, even after an edit.

### History
- A policy's revision starts at 1, and goes up by one with each change.
- Its history has one entry for each change and no others, and each says who did what, and when. It belongs to the policy's subcontractor, is never rewritten, and goes only when the policy is deleted.

### Cancellations
- A cancelled policy counts as before through its last covered day. After that day, neither it nor an umbrella over it applies, so their numbers are free.
- Only the office records, changes or withdraws a cancellation, and only on the policy as it was when they looked at it. That changes no other entry, and not the policy's dates, certificate or review. Only the office deletes a cancelled policy.
- When a last covered day is recorded or changed, it's from the policy's first day to the day before its last. An edit, a certificate or a review leaves it in place, whatever the dates become.

### Certificates
- A certificate that was attached when the office verified the policy is kept until the office deletes that policy, whoever replaces it. So is one that an earlier release verified, if it was still attached at the upgrade.

### Umbrellas
- An umbrella sits on one ordinary policy of the same subcontractor, which can't be deleted or made an umbrella meanwhile. It counts only on days when that policy does, so it doesn't carry over to a renewal.
- Giving a policy another insurer, number or type is also an edit of each umbrella over it, whoever does it. Each then waits for review, even if it was sent back, and changing it back restores nothing.

### Numbers
- No policy counts twice: nobody can give a subcontractor two entries with one number and one type that apply on the same day, whatever their insurers are called. An edit is refused whole if it would make a duplicate of the policy or of an umbrella over it. So is withdrawing a cancellation or moving it later, if that would make one on a day that comes back.

## Other rules

### Jobs and shortfalls
- An amount is in whole US dollars, up to $100,000,000,000. A date is in the years 1900 to 2199, and may be in the past.
- A blank amount on a job means that the type isn't required.
- A policy's whole limit counts for each job. Jobs that run at the same time don't share it out.
- A stretch belongs to one type, and ends where the missing amount changes, so two stretches can touch.
- A day is short if any type is. A job's status goes by that, and "Days short" counts each day once. "Most missing" is the largest amount in any one stretch, and names its type, the first in order on a tie.
- Today is the date on the reader's device. It only decides what's called past or ahead, and a job is open through its last day.

### Policies
- The office may enter a policy too, and the same person may verify it. Verifying makes it count on all of its days, including those that have passed.
- An ordinary policy's type has to be chosen, and Renew keeps it.
- Saving a policy's terms or its last covered day unchanged isn't a change, and keeps its verification.
- The office has to give a reason to send a policy back, and may do that to a verified one. An edit or a new certificate puts it up for review again.
- When a policy gets another insurer, number or type, the form warns of its umbrellas, and each one's history gets one entry that says who changed what. If that would take an umbrella past the quota, a subcontractor's whole edit is refused, and they're told to ask the office. Any other change, including a spelling that counts as the same, leaves the umbrellas as they are.
- Moving an umbrella onto a policy of another type is a change of type, so its history gives both.
- A policy of one day can't be cancelled. One that's edited to start after its last covered day never counts.
- The warning on a reinstatement goes by the entry's dates, even if that entry is cancelled itself. It links to the cancelled entry and gives its day, whatever the insurer, and refuses nothing.
- A duplicate that an earlier release let in can't be verified until one entry is deleted or corrected, and nor can a policy under it be edited or verified. Either entry can be cancelled.
- A certificate is optional. It's one PDF or picture of up to 10 MB, and each account may store 2 GB of them, or 10,000 files. Earlier certificates are listed newest first, and still count against their uploaders.

### Names and people
- Subcontractors and insurers are told apart as policy numbers are, by their letters and digits alone. Two subcontractors can't share a name, unless an earlier release saved them so. One can be renamed.
- A person works for one subcontractor at most, and leaves it if they're moved to the office.
- The question before a change of role gives the person's name and address, the new role and what it allows, and any company that they would leave. Declining changes nothing.
- Jobs, Gaps and Policies tell an account that isn't linked just that, with no table and no download. An open screen follows when the account is linked or unlinked.

### Screens
- The types are always in this order: General liability, Auto liability, Workers' compensation and Professional liability.
- A job's timeline has a band for each required type, with that type's policies under it, and leaves other policies off. The axis's first label has its year.
- The lists of jobs show each required amount, name the types that fall short, and mark those that are short today. The small timeline has a strip for each required type. Sorting by Required goes by a job's largest amount.
- Stretches are ordered at first by first day, then type. Gaps can be filtered by type, and its download follows the filter.
- A policy's screen lists only the jobs that require its type, and its figures are for that type.
- A cancelled policy says "Cancelled after" and the day, whatever its review, also in the list for choosing an underlying policy. If it's verified, it's "Verified, not counting" from the next day until it expires. An umbrella says "Cancelled after" only of its own cancellation, and its screen gives the days that are left.
- At every width from 390 to 1,366 pixels, the tables of gaps, jobs and policies show each amount and status whole, without scrolling sideways. Where there's no room for columns, as on a tablet, each row is a card.
