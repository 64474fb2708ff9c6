# Reviews

## 2027-01-07, at 890a045 (with deputies)
**No bug was found.**

### What was tried
All of it was on the built server, with Postgres.
- **A separate model of the rules,** written for this review: six drawn series of 3,000 steps, through two copies of the server on one database, one of which was killed and restarted every 500 steps. Previews, approvers, sets, raises, overtaking, deputies, departures and who sees what all agreed with it.
- **Odd input:** NUL, lone surrogates and blank or 200-byte names, ids such as `null`, `-` and `007`, salaries at and past their limits, and bad paths, queries and bodies. Each was accepted or refused with a 4xx. An idempotency key showed nothing to another caller, or to one who had lost their role.
- **The largest input:** 100,000 people in one chain and 100,000 vacancies, with the longest text and the highest pay. A set of 50,000 raises was previewed in 2 s and applied in 7 s.
- **Several callers, and crashes:** submitting, hiring and applying during a pay review, a manager and a deputy approving as the arrangement ended, and the same draft applied twice at once. Killing the server five times while it applied 10,000 moves left nothing half done, and the retry applied them.

### For the owner to decide
Each of these was seen, and each is allowed by README.md or NOTES.md, but could hurt someone. The company is the ticket's: Bo and Cy report to Ada, Di and Ed to Bo, Fay to Di, and Gus to Cy.
1. **Any manager can work out anyone's salary.** Di drafted Cy to the top and Ada under Gus, and never submitted it. In its preview, Gus's payroll less Ada's was Ada's salary, to the cent.
2. **A deputy can grant any raise alone.** As Ada's deputy, Bo drafted and approved a vacancy of 10,000,000,000 under himself. He then drafted Fay into it, and gave both approvals. Only the personnel staff who applied the drafts had to see them.
3. **A raise can be kept from the higher manager.** With no deputies, Bo opened that vacancy under Di, and put Ed in it. That needed only Di and Bo. Ada was asked nothing, and can't see either draft.
4. **A pay cut needs no second approval.** Bo opened a vacancy that pays 0 under Di, and put Ed in it, each on his own approval alone. Ed's salary became 0.
5. **An approved draft can undo a later raise, with no warning.** Fay earned 100, and a draft that put her in a vacancy of 100 was approved. Personnel staff then raised her to 150. The draft stayed approved, and applying it set her back to 100.
6. **An approval covers people who come to go along later.** Ada approved moving someone with no reports to another division. That person's manager then put a colleague under them, on his own approval. Ada's approval stood, and both changed division.
7. **A deputy can't approve their own move, though the ticket makes no exception.** As Ada's deputy, Bo got 403 for a draft that moves him under Cy, so it waits for Ada. This is the first open question in NOTES.md.
8. **Enough waiting drafts hold up every write.** With 100,000 people in two chains, recording a departure took 12 s with 2 million changes waiting, and 27 s with 6.6 million. Requests fail at 30 s.

### Also noticed
- With 99,000 people, a submission takes 0.2 s alone. Of 59 at once, two got 503 after 30 s. Sixteen requests to apply, at once, took up to 21 s.
- A retry of applying a draft of about 2 MiB, under the same key, got 409 `already_done` in place of the draft. With 10,000 transfers it got the draft. Both were applied just once.
