# Notes

## Open questions
- **Should an entry that's cancelled itself warn of a later cancellation?** Say GL-1 is cancelled after June 30, and its reinstatement after September 30. If the first entry is then edited, its dates run past September 30, though it can't count on those days. For now it goes by the dates and warns, since a warning refuses nothing.

## Rules that must always hold

### Who may see and do what
- **The office** sees everything. It adds subcontractors, says who works for each, enters jobs, and verifies policies or sends them back. It may enter a policy too, and the same person may verify that.
- **An admin** is in the office, and also gives out roles.
- **A subcontractor's people** see their own company's jobs and policies, and nothing of any other's. They submit, edit and renew its policies.
- **A certificate,** current or earlier, can be read only by the office and that subcontractor's own people.
- **Someone who has joined** sees no jobs or policies until the office links them to a company. A visitor can only sign in or join.

### Coverage
- There are four types, always in this order: General liability, Auto liability, Workers' compensation and Professional liability.
- An ordinary policy has exactly one type, and an umbrella always has that of its underlying policy.
- A job requires an amount of one or more types. Each is worked out alone, and no policy or umbrella ever reduces what's missing of another type.
- Only verified policies count.
- No policy counts after its last covered day. Through that day, a cancelled policy counts as before.
- Ordinary policies of one type that overlap add up. Amounts of different types are never added.
- An umbrella counts only on days when its underlying policy does. It doesn't carry over to that policy's renewal, so it's entered again over the renewal.
- After a policy's insurer or number changes, no umbrella over it counts until the office has verified that umbrella again.
- After a policy's type changes, neither it nor an umbrella over it counts until the office has verified that entry again.
- A job and a policy each include their first and their last day, so a renewal that starts the day after expiration leaves no gap.
- For each type that a job requires, every day that falls short is listed once, with the amount that's missing, and no other day is.

### Saved data
- Only the office changes a subcontractor, who works for it, or a job.
- Each job, policy and worker belongs to a subcontractor that's on file, and no subcontractor is ever deleted.
- Only the office verifies a policy or sends it back, and only as it was when they looked at it.
- Only the office records, changes or withdraws a cancellation, and only on the policy as it was when they looked at it. That changes no other entry, and not the policy's dates, certificate or review.
- When a last covered day is recorded or changed, it's from the policy's first day to the day before its last. An edit, a certificate or a review leaves it in place, whatever the dates become.
- Editing a policy removes its verification, whoever edits it. So does replacing its certificate.
- A certificate that was attached when the office verified the policy is kept until the office deletes that policy, whoever replaces it. So is one that an earlier release verified, if it was still attached at the upgrade.
- Changing a policy's insurer, number or type is also an edit of each umbrella over it, whoever does it. Each is then waiting for review, even if it was sent back, and changing it back restores nothing.
- A subcontractor never changes another's policy, and a policy never moves to another subcontractor.
- An umbrella sits on one ordinary policy of the same subcontractor, which can't be deleted or made an umbrella meanwhile.
- No policy counts twice: nobody can give a subcontractor two entries with one number and one type that apply on the same day, whatever their insurers are called. An edit is refused whole if the policy, or an umbrella over it, would then clash.
- After a policy's last covered day, neither it nor an umbrella over it applies, so their numbers are free. A cancellation can't be withdrawn or moved later if either would clash on a day that comes back.
- Once a policy has been verified, only the office can delete it, even after an edit. The same goes while it's cancelled, verified or not.
- A policy's revision starts at 1, and goes up by one with each change.
- A policy's history has one entry for each change and no others, and each says who did what, and when. It belongs to the policy's subcontractor, is never rewritten, and goes only when the policy is deleted.
- A subcontractor's people never take it past 500 policies, or a policy past 50 revisions. The office may do both.
- Nothing ends before it starts, and every amount is at least a dollar.

## Other rules
- Amounts are whole US dollars.
- A policy's whole limit counts for each job. Jobs that run at the same time don't share it out.
- A stretch belongs to one type, and ends where the missing amount changes, so two stretches can touch.
- A day is short if any type is. A job's status goes by that, and "Days short" counts each day once.
- "Most missing" is the largest amount in any one stretch, and names its type, the first in order on a tie.
- A blank amount on a job means that the type isn't required. $0 is refused, and so are four blanks.
- An ordinary policy's type has to be chosen, and Renew keeps it.
- A job's timeline has a band for each required type, with that type's policies under it, and leaves other policies off. The axis's first label has its year.
- The lists of jobs show each required amount, name the types that fall short, and mark those that are short today. The small timeline has a strip for each required type. Sorting by Required goes by a job's largest amount.
- Stretches are ordered at first by first day, then type. Gaps can be filtered by type, and its download follows the filter.
- A policy's screen lists only the jobs that require its type, and its figures are for that type.
- If an edit changes a policy's type, its history gives both types. That includes moving an umbrella onto a policy of another type.
- Every policy and required amount from a release without types is General liability, with its verification, revision and history as they were.
- An amount is at most $100,000,000,000, and a date is in the years 1900 to 2199. Dates in the past are allowed, so that old records can be entered.
- Verifying a policy makes it count on all of its days, including those that have passed.
- Saving a policy unchanged isn't an edit, and keeps its verification.
- A spelling that counts as the same isn't another insurer or number. That, and new dates, a new limit or a new certificate, leave a policy's umbrellas as they are.
- The form for editing a policy that has umbrellas says that another insurer, number or type means verifying them again.
- When a policy gets another insurer, number or type, each umbrella's history says who changed the policy under it, when, and from what to what. That's one entry, however many of them changed.
- If that would take an umbrella past the quota, a subcontractor's whole edit is refused, and they're told to ask the office.
- An insurer or a number that was changed under an earlier release doesn't put its umbrellas up for review.
- The office has to give a reason to send a policy back, and may do that to a verified one. An edit or a new certificate puts it up for review again.
- The history entry for a cancellation gives its day, or both days if that was changed. Saving the same day again isn't a change.
- A cancelled policy says "Cancelled after" and the day, whatever its review. If it's verified, it's "Verified, not counting" from the next day until it expires.
- While an entry is waiting or sent back, its screen warns of each other cancelled entry of that subcontractor with its number and type, whatever the insurer, if its last day is after that one's last covered day. The warning links to that entry and gives the day. It refuses nothing.
- A policy of one day can't be cancelled. One that's edited to start after its last covered day never counts.
- The list for choosing an umbrella's underlying policy says "Cancelled after" too. An umbrella says that only of its own cancellation, and its screen gives the days that are left.
- At every width from 390 to 1,366 pixels, the tables of gaps, jobs and policies show each amount and status whole, without scrolling sideways. Where there's no room for columns, as on a tablet, each row is a card.
- A certificate is optional. It's one PDF or picture of up to 10 MB, and each account may store 2 GB of them, or 10,000 files. It's downloaded with the extension of its real format, whatever it was called.
- A certificate that was verified and then replaced is listed under "Earlier certificates", newest first. It downloads as the current one does, and still counts against its uploader's storage. One that was never verified is dropped when it's replaced.
- Only letters and digits tell one subcontractor, insurer or policy number from another, and not their case, width or accents.
- A submission or an edit is refused if its insurer or number has a hidden character that sets the direction of the text.
- If an earlier release let a number in twice, under one insurer or two, neither entry can be verified until one is deleted or corrected, and nor can a policy under them be edited or verified. Either can be cancelled. Both still count if both were already verified, so the Jobs screen warns of each.
- Today is the date on the reader's device. It only decides what's called past or ahead, and a job is open through its last day.
- Two subcontractors can't share a name, unless an earlier release saved them so. One can be renamed.
- Jobs, Gaps and Policies tell an account that isn't linked just that, with no table and no download. An open screen follows when the account is linked or unlinked.
- Every change of role asks first, with the person's name and address, the new role and what it allows, and any company that they would leave. Declining changes nothing. Inviting someone again with another role, before they've accepted, asks too.
- A person works for one subcontractor at most, and leaves it if they're moved to the office.
