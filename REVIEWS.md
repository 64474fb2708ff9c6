# Reviews

## 2027-01-07, at 890a045 (with deputies)
**No bug was found.**

### What was tried
All of it was on the built server, with Postgres.
- **A separate model of the rules,** written for this review: six drawn series of 3,000 steps, through two copies of the server on one database, one of which was killed and restarted every 500 steps. Previews, approvers, sets, raises, overtaking, deputies, departures and who sees what all agreed with it.
- **Odd input:** NUL, lone surrogates and blank or 200-byte names, ids such as `null`, `-` and `007`, salaries at and past their limits, and bad paths, queries and bodies. Each was accepted or refused with a 4xx. An idempotency key showed nothing to another caller, or to one who had lost their role.
- **The largest input:** 100,000 people in one chain and 100,000 vacancies, with the longest text and the highest pay. A set of 50,000 raises was previewed in 2 s and applied in 7 s.
- **Several callers, and crashes:** submitting, hiring and applying during a pay review, a manager and a deputy approving as the arrangement ended, and the same draft applied twice at once. Killing the server five times while it applied 10,000 moves left nothing half done, and the retry applied them.

### For the owner to decide
Each of these was seen, and each is allowed by README.md or NOTES.md, but could hurt someone. The company is the ticket's: Bo and Cy report to Ada, Di and Ed to Bo, Fay to Di, and Gus to Cy.
1. **Any manager can work out anyone's salary.** Di drafted Cy to the top and Ada under Gus, and never submitted it. In its preview, Gus's payroll less Ada's was Ada's salary, to the cent.
2. **A deputy can grant any raise alone.** As Ada's deputy, Bo drafted and approved a vacancy of 10,000,000,000 under himself. He then drafted Fay into it, and gave both approvals. Only the personnel staff who applied the drafts had to see them.
3. **A raise can be kept from the higher manager.** With no deputies, Bo opened that vacancy under Di, and put Ed in it. That needed only Di and Bo. Ada was asked nothing, and can't see either draft.
4. **A pay cut needs no second approval.** Bo opened a vacancy that pays 0 under Di, and put Ed in it, each on his own approval alone. Ed's salary became 0.
5. **An approved draft can undo a later raise, with no warning.** Fay earned 100, and a draft that put her in a vacancy of 100 was approved. Personnel staff then raised her to 150. The draft stayed approved, and applying it set her back to 100.
6. **An approval covers people who come to go along later.** Ada approved moving someone with no reports to another division. That person's manager then put a colleague under them, on his own approval. Ada's approval stood, and both changed division.
7. **A deputy can't approve their own move, though the ticket makes no exception.** As Ada's deputy, Bo got 403 for a draft that moves him under Cy, so it waits for Ada. This is the first open question in NOTES.md.
8. **Enough waiting drafts hold up every write.** With 100,000 people in two chains, recording a departure took 12 s with 2 million changes waiting, and 27 s with 6.6 million. Requests fail at 30 s.

### Also noticed
- With 99,000 people, a submission takes 0.2 s alone. Of 59 at once, two got 503 after 30 s. Sixteen requests to apply, at once, took up to 21 s.
- A retry of applying a draft of about 2 MiB, under the same key, got 409 `already_done` in place of the draft. With 10,000 transfers it got the draft. Both were applied just once.

## 2027-01-07, at c07b54c (a second look at the same code)
**One small bug was found.** It's a delay, and no data was lost or wrong.

### The bug: reads wait for a change to the company, once 13 writes do
- **Input.** Start one server with its default settings, and hire 100,000 people, ten to a manager. Have five drafts of 10,000 transfers approved, and send them to `POST /joint/apply`. After 0.2 s, have 13 managers each send `POST /drafts`. After another 0.2 s, have an employee send `GET /people/p7`.
- **The right answer** is the person, at once. NOTES.md says "Other writes wait while a draft or a set is applied, a vacancy is filled from outside or a departure is recorded … Reads don't."
- **What it did.** The read waited until the set had been applied, which was 1.7 s later. It did the same with 14, 16 and 20 writes waiting. With none or 12, it took 0.01 s.
- **A departure does it too.** With 3 million changes waiting and 13 writes, `GET /people/:id`, `GET /people` and `GET /vacancies` each waited out its remaining 2.7 s, while `/healthz` answered at once. README.md measures such a change at up to 17 s on a slower machine, and one write a second would reach 13 in that time.

### What else was tried
All of it was on the built server, with Postgres, and none of it went wrong.
- **Drawn requests at the same time:** 1,378 bursts, with about 29,000 writes to drafts, sets, salaries, deputies, hires and departures. After each, every submitted draft without clashes asked for the approvers that its preview listed, and nobody who had left had a report, a vacancy or an arrangement. None got a 5xx or `approvers_changed`.
- **Real upgrades,** from databases that the builds at def053c (before raises) and 665e6b9 (before deputies) had written. Only the raise that lacked an approval went back. Tokens and idempotency keys still worked, and the older builds then refused to start.
- **Cutting the database's connections** at five points in applying 10,000 changes. Each got 503 with nothing saved, and its retry applied them once.
- **Crowds:** 60 hires, departures or approvals at once, two hires into each vacancy at once, large hires during other writes, and 40 previews at once of 100,000 people in two chains, which took 22 s and 1.9 GB. Loading 100,000 people into a table that Postgres had analyzed while it was small took 1 s.
- **Paging** through 20,000 people, and through vacancies as they were filled.
- **Input that's nearly right:** misspelled and repeated fields, repeated query parameters, salaries as text, with exponents or with a third decimal place, and one idempotency key for different requests.

### For the owner to decide
These add to the eight above, in the same company. Each was seen, and each is allowed by README.md, NOTES.md or the ticket.

9. **Personnel staff can set their own pay.** With a personnel token, Ed changed his own salary to 10,000,000,000. Nobody was asked.
10. **A deputy can approve what their manager has just rejected.** Ada rejected Bo's draft, and Bo submitted it again unchanged, which erased her rejection. Her deputy Di then approved it for her, and it was applied.
11. **A deputy can demote the manager whom they stand in for.** As Ada's deputy, Bo drafted Cy to the top and Ada under Gus, and gave its only approval. It was applied.
12. **Revoking a manager's token doesn't stop their deputy.** Bo did the above after Ada's token was revoked. Whoever revokes a token has to end the arrangement too.
13. **An approval to disband one team can disband another.** A draft to disband Di's team, Alpha, was approved. Another draft then replaced Alpha with Beta. The first kept its approval, and disbanded Beta.

### Also noticed
- `GET /people` never shows a salary, even to personnel staff, though README.md's row for the two routes reads as if it did. Only `GET /people/:id` does.
- Small drafts cost more for each change than README.md's table suggests. With 21,000 people and 180,000 waiting drafts of one transfer each, which were inserted by SQL, a departure took 5.7 s.
