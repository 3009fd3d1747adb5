# Covered

A builder needs every subcontractor insured for the whole of a job. Covered is a web app that lays their policies over the job's dates, and shows which days fall short and by how much.

The builder's office enters subcontractors and jobs. Each subcontractor's people submit their policies, and the office verifies those or sends them back. Every job then has a timeline and a list of its shortfalls, and the Gaps screen lists them all, with a download.

## Try it
You need Stet, and Node 22.15 or later. Start the server from this folder:

    ADMIN_EMAIL=you@example.com ADMIN_PASSWORD=a-long-password stet run --watch

1. Open http://127.0.0.1:8081, and sign in with that address and password.
2. Under **Subcontractors**, press **Add a subcontractor**, and add Acme. Then click its name.
3. Press **Add a job**. Call it Roof, have it run from January 1 to December 31, 2027, and enter $2,000,000 for General liability. Press **Add**, and click Acme to go back.
4. For each row below, press **Submit a policy**, and fill it in with Granite as the insurer and $1,000,000 as the limit. Press **Submit for review** and then **Verify**, and click Acme to go back.

   | Policy number | Kind | Type or underlying policy | First day | Last day |
   |-|-|-|-|-|
   | GL-1 | Ordinary | General liability | January 1, 2027 | June 30, 2027 |
   | GL-2 | Ordinary | General liability | July 1, 2027 | December 31, 2027 |
   | UM-1 | Umbrella | GL-1 | January 1, 2027 | December 31, 2027 |

5. Click Roof. Under **Days that fall short**, it has one stretch:

   | Type | From | Through | Days | Missing |
   |-|-|-|-|-|
   | General liability | Jul 1, 2027 | Dec 31, 2027 | 184 | $1,000,000 |

The renewal leaves no gap, but the umbrella counts only while GL-1 does. To close the shortfall, enter UM-1 again over GL-2, and verify it.

## Using it
NOTES.md has the rules that this section leaves out.

**People.** Invite a subcontractor's people from its screen. `stet run` prints the mail that it would send. Anyone can also join, and sees nothing until the office links them to a company under People. Admins give roles, after a question, and can demote or disable each other.

**Types.** A job requires an amount of one or more types: General liability, Auto liability, Workers' compensation and Professional liability. Enter a package policy once for each of its types, and an umbrella once over each policy that it covers. Each entry is verified by itself, and counts in full.

**Duplicates.** Policies of one type add up, so the app refuses a number that the subcontractor already has on file with that type for any of the same days, whatever the insurer. It ignores case, width, accents, spaces and punctuation. If two policies really share a number, add a word to one of them, as in "PKG-1 Umbrella" or "GL-1 Oak".

**Cancellations.** If an insurer cancels a policy, the office presses "Record a cancellation" on its screen, once for each type of a package, and gives the last covered day. If the notice was mistaken, change the day or withdraw the cancellation. If the policy is reinstated after a lapse, submit it again from the day that it resumes, with any umbrella over it. Until the new entry is verified, its screen warns of the cancellation, so that the office checks with the insurer.

**Certificates.** Attach the insurer's certificate on a policy's screen. If one that the office verified is replaced, it stays there under "Earlier certificates".

## Limits
These can hide a shortfall:
- The app doesn't guess at numbers. GL-1 and GL-01 are two policies, and so are two numbers with look-alike letters of different alphabets. The office has to notice those when it verifies.
- The warning on a reinstatement matches numbers in the same way, and as the entries now stand. So there's none for GL-01 after GL-1, or once the cancelled entry has been deleted or given another number or type, which its subcontractor can do by editing it.
- A duplicate that an earlier release verified goes on counting twice. The Jobs screen warns of both entries until one is deleted or corrected.
- An umbrella still counts if its policy's insurer or number was changed under an earlier release, and nothing warns of it.
- Whatever was saved before there were types counts as General liability, until the office corrects it.

These may surprise you too:
- A history gives only the name that a person chose, so two people with one name look alike in it.
- A search with a dollar sign finds nothing. Search for 250,000, and not for $250,000.
- Inviting someone again with "Works for" blank unlinks them from their company.
- A certificate that's chosen during an upload is ignored, with no message.
- Only the server's log says that an invitation couldn't be delivered.
- Ids contain a counter, which hints at how busy the server has been.
- Stet's pages are experimental, and `stet doc KNOWN.pages` lists their known bugs.

## What's proved
To check the program, run `stet prove --thorough` and `stet test --thorough --scripts`. The tests use Chromium and Python 3.

All but one of the proofs are about what the server saves and answers. **What the page makes of that is only tested,** including the timeline, a job's status and totals, and the download. The proofs also take each entry for a different policy. Keeping out duplicates is one of the checks on every change, below.

The proofs don't rule out a request that crashes or never ends, and they take Stet's store, calendar and sign-in on trust. What an earlier release saved may not have followed these rules. At startup, the server checks only that each record's subcontractor is on file, that each umbrella is on one of that subcontractor's ordinary policies, and that each history belongs to its policy's subcontractor.

### Shortfalls
These hold for any job, type and policies (src/coverage.stet, src/shortfalls.stet).
- Every day that falls short is listed once, with exactly the amount that's missing, and no other day is. Only verified policies of that type count, and an umbrella only on days when its underlying policy does.
- After a policy's last covered day, neither it nor an umbrella over it counts. Through that day, it counts as if it weren't cancelled.
- No policy or umbrella adds to two types.
- A day with no verified ordinary policy of a type has no coverage of that type at all.
- A renewal that starts the day after expiration leaves no gap. If both are verified ordinary policies of one type, each of their days has at least the lower limit, unless a cancellation takes that day away.

### What the server answers
These hold whatever is saved (src/jobs.stet, src/policies.stet, src/reinstatements.stet, src/truth.stet).
- A job lists each type that it requires once, in order, and no other. Matching each saved amount to its type is only tested.
- A job's shortfalls come from its own dates and amounts, and from all of its subcontractor's policies and nobody else's, with their current reviews and cancellations.
- So do the shortfalls for a policy's screen, both "Now" and "Once verified".
- The lists of jobs and of policies miss none that the reader may see.
- In those lists and on its own screen, a policy has its saved terms, review and cancellation. An umbrella has the type of the policy under it.
- An entry that isn't verified comes with a warning for each of the subcontractor's other entries that has its number and type, and whose last covered day it runs past. It comes with no other warning. Which spellings are one number is only tested.
- Only the office and a subcontractor's own people can see its jobs, policies and histories (src/access.stet). They can always open its jobs and policies.

### Every change
These hold for each change to the saved data, including any kind that's added later (src/rules/).
- A policy whose terms or certificate have just changed is never left verified.
- If a certificate is replaced, it joins the policy's earlier ones just if the history says that the office verified the policy while it was attached. Nothing else changes those, short of deleting the policy.
- When a policy is found to have another insurer, number or type, every umbrella over it has to be verified again. Noticing a new insurer or number is only tested.
- Only the office verifies a policy, sends it back, or deletes one that has ever been verified.
- Only the office records, changes or withdraws a cancellation, or deletes a cancelled policy.
- An edit, a certificate or a review leaves a cancellation in place. Recording, changing or withdrawing one leaves the policy's terms, certificate and review as they were.
- Only the office changes a job, a subcontractor, or who works for it. No subcontractor is deleted, and each job, policy and worker belongs to one that's on file.
- A subcontractor never changes another's policy, and no policy moves to another subcontractor.
- An umbrella is only ever put on an ordinary policy of the same subcontractor, which isn't deleted or made an umbrella while it's there.
- Each policy has a revision number, which starts at 1 and goes up by one with each change.
- Only the office takes a subcontractor past its quota. That this comes to 500 policies, and 50 revisions of each, is only tested.
- Each change to a policy adds one entry to its history, and nothing else does. The entry says which account made the change, when, and what it was, with the days of a cancellation or both types if those changed. No entry is ever altered, but deleting a policy deletes its history.

### Each request
These say what a request does to a policy (src/policy_outcomes.stet, src/edit_outcome.stet).
- Verifying, sending back, deleting, attaching a certificate and anything to do with a cancellation each name the revision that they're for. They're refused if the policy has changed since.
- Otherwise the office can always verify a policy, send it back, or withdraw its cancellation. It can record or change a cancellation for any day from the policy's first to the one before its last, and for no other. Only the check for duplicates can still refuse these.
- A review or a cancellation keeps the policy's terms and certificate, and changes no other policy.
- If a submission, an edit, a certificate or a cancellation is accepted, what was sent is what's saved.
- If the office verifies a policy and anyone then replaces its certificate, the policy still has the verified file.
- An edit changes no other policy, apart from the umbrellas that have to be verified again. Those keep their terms and certificates.
- If an edit gives a policy or an umbrella another type, that entry has to be verified again.

### The page
"Change role" sends nothing until a question has been accepted (site/src/app.stet). What the question says is only tested, and so is asking it when someone is invited again with another role.

## What's checked on every change
- No duplicate is put on file or verified. The check is proved to see all of a subcontractor's policies, and to object just when the changed policy, or an umbrella over it, could count on the same day as another with its number and type, whatever their insurers. If a cancellation is changed or withdrawn, it looks only after the old last covered day. Which spellings are the same, and that the check runs on each submission, edit, verification and such change, is only tested.
- No new insurer or number has a hidden character that would reverse it on the screen.
- Only the office sets someone else's name.
- Dates are in order, and they and amounts are within their limits. An ordinary policy has a type, and a job requires at least one. The program's types check this as a request is read.

## What's only tested
- Each valid request is accepted, where that isn't proved above, and jobs are saved as they're sent. In src/drawn.tests, four people send drawn requests that submit, edit, review, cancel, move and delete. Each answer, and what each person then sees, is compared with a plain model (src/model.tests).
- A job's screen lists the right policies, and a policy's screen lists the right jobs and history.
- A policy's bar on a timeline, its badge and its own screen show the days on which it counts. The shortfalls don't depend on those.
- What an earlier release saved opens as General liability with no cancellation, and is otherwise as it was (src/old_data.tests).
- The Jobs screen warns of duplicates that an earlier release saved. This release can't save one, so src/old_data.tests starts it on rows that were saved without its rules, and the test of access notes that their query showed it nothing.
- The page puts the types together in a job's status, its marks for today, Days short and Most missing, and it orders and filters the stretches, as NOTES.md says.
- A refused edit leaves the policy and all of its umbrellas as they were.
- A certificate's download, current or earlier, is the file that was attached, with the extension of its real format, and outsiders are refused it. A file stays on the disk just while its policy has it.
- The built server copes with a large builder. A script checks 3,000 jobs against a separate day-by-day count, and again after changes and a crash.
- Races, lost replies, crashes and restarts do no harm.
- No count or refusal tells one subcontractor about another's jobs, policies or reviews.
- Everything else about accounts and the page is only tested too, including the example above, and that Verify names the revision that's on the screen. The page's tests read back its figures and tables, and measure the timeline's bars, and the tables of gaps, jobs and policies from 390 to 1,366 pixels wide.

## Putting it online
For a hosting service, run `stet release --verify --target x86_64-linux-gnu` and then `stet deploy docker`, which adds a Dockerfile and out/backup. Ship everything in out/, and give it these settings. `stet doc DEPLOY BACKUPS` has the rest.
- HOST=0.0.0.0 serves other machines, and PORT is 8080 by default. HOSTS lists the names that people call it by, separated by commas, such as notes.example.com or a router's nas.lan or nas.fritz.box. The server refuses any other, apart from an address or a local name such as localhost.
- STET_BEHIND_PROXY=https says that a proxy in front of it handles TLS. With no proxy, as on a local network, set it to `none`. Passwords and cookies then travel unencrypted.
- DATA is the folder that it saves in, which has to be on a disk that lasts. After the first start, set DATA_THERE=1, so that it won't start empty if that disk is missing. Back it up with `out/backup --from FOLDER --to NEW_FOLDER`, and never with cp.
- ADMIN_EMAIL and ADMIN_PASSWORD add an admin. Use an address that's yours, since its mail can reset the password. If no admin can sign in, a new address adds another.
- SMTP is the mail relay's HOST:PORT, and SMTP_LOGIN is user:password@HOST if it needs a login. MAIL_FROM is the sender's address, and SITE_URL is where a mail's links lead.

## Upgrading
Take a backup first. An earlier release can refuse data that this one has saved, so going back needs that backup.

An upgrade changes no verification, history or shortfall, so **the office has to correct what an earlier release got wrong.**
1. If the Jobs screen warns of a duplicate, delete or correct one of its entries.
2. Check each verified umbrella. If the history of the policy under it shows a new insurer or number since the umbrella was verified, send the umbrella back until you've confirmed that it covers that policy.

If the earlier release had no types, every policy and every job's amount becomes General liability. Until that's corrected, an auto policy still counts as general liability.
1. Edit each policy that's of another type, and choose that type. Verify it again, and each umbrella over it.
2. Enter each package's other types, and its umbrella over each of them.
3. Edit each job, and enter the amount that its contract requires of each type.

## Reading the code
Begin with src/coverage.stet. Then src/records.stet and src/state.stet say what's saved, src/rules/ says how that may change, and src/access.stet says who may see it. The screens are in site/src/, and share/ has the types that both sides use. AGENTS.md says where to add things.

The page uses Stet's look, data_table, dialog, toasts, tabs, menus, tooltips, combobox and uploads. It leaves out three parts that might have fitted:
- **zoomable** enlarges a picture both ways, labels and all. A timeline fits its job, and draws even one short day wide enough to see.
- **diff_view** compares documents and code, and an edit here is a few labeled values.
- **shortcuts** would have little to do, with five screens and no command that's repeated quickly.
