# Notes

## Rules that must always hold
1. Everyone has exactly one chain of managers to the top, whatever drafts are applied, and in whatever order.
2. A leader's headcount is their direct reports plus everyone beneath those reports, and their payroll is what those same people are paid.
3. Each move is approved by the lowest manager above both of its ends. Nobody but the person at the top approves their own move, and that person is moved only on an approval that they gave in person.
4. A submitted draft always shows the approvals that it needs now, and nothing moves until it has them all. If what it needs changes, or it's overtaken, it goes back for approval, and none of its earlier approvals count.
5. Only personnel staff apply a draft or a set. It's applied whole or not at all, only once, and with the result that its preview shows, in whatever order a set is listed. Every rule holds for a set as it does for one draft, and is checked as strongly.
6. A draft changes someone's pay only if two different people gave the approvals of the move's approver and of that approver's manager, unless the approver is at the top. That goes by pay and reporting lines as they stand when it's applied.
7. No draft lowers someone's pay on approvals that were given before personnel staff last increased that pay. An increase that an older build saved is the one exception, since nothing recorded it.
8. An approval counts as a manager's only if they gave it, or their deputy at that moment did, and the draft shows which. Once the arrangement ends, the former deputy can see and do only what they could without it.
9. A draft is seen only by its author, its approvers and personnel staff, and by its approvers' deputies while it's `pending` or `approved`. Someone who is neither a manager nor personnel staff sees no pay but their own.
10. Once a token has ended, no request with it starts work, even one that was already on its way. One that's already running may finish.
11. No submission takes its author over 20,000 waiting changes, and nobody else's drafts count toward that.

## Other rules

### The company
- One server holds one company, with one currency and one pay period.
- A leader is anyone with a person or a vacancy beneath them. Their figures leave themselves out, so someone with only direct reports has one layer.
- A vacancy counts as neither headcount nor payroll, and is shown beside those. It doesn't make its leader a manager.
- A leader has at most one named team. Teams' names needn't differ.
- A list of hires may be in any order, and its people may report to each other. A refusal has the id of the person at fault in `field`.
- Nobody can leave while they have reports or vacancies, or are at the top. Their token ends when they leave, and their id is never used again.

### Drafts
- A draft's changes happen at once, so their order doesn't matter. It can move a person, or end a vacancy, only once. It can't fill a vacancy that it opens, or that another draft in its set does.
- A draft with clashes can be saved, but not submitted or applied. A loop or a second top is reported one at a time, once the other clashes are mended.
- Drafts are numbered in order, so a manager can tell from a new one's id how many have been started, though nothing about them.
- An applied draft has no preview.
- Someone who stops being a manager loses an author's rights, and can no longer reach drafts unless they're personnel staff. Any that they've submitted carry on.

### Approvals
- A move's ends are the person's old and new places, and its approver is found in today's tree, not the drafted one. So if one of the two managers is above the other, that one approves.
- An approver approves the whole draft, and has to even if they wrote it. They may still reject it until it's applied, and the reason is shown until the next submission.
- A raise or a cut of any amount needs the one further approval, and goes no higher. That holds even if a manager has first moved the person further down, so that their own manager isn't asked. Opening a vacancy needs no such approval, whatever it pays.
- A draft goes back if any one of its changes gains or loses an approval, or needs one from someone else, even if its approvers are the same people in all.
- A clash alone sends no draft back. The preview shows it, and applying the draft is refused, unless that's in a set that doesn't clash.
- A draft is overtaken even if it asks for the very move that was applied.

### Sets
- Any change but a `transfer` that two drafts share happens twice, so two vacancies are opened, or it clashes.
- A clash's `drafts` are all those that name its unknown person, end its vacancy, start or disband its team (whichever clashed), or else move one of its `people`. A shared transfer counts for each draft that has it.
- If a set is refused with `approvers_changed`, just the drafts whose approvers have changed go back.

### Deputies
- A manager can be the deputy of several others, and two can be each other's. A deputy isn't asked first, and the manager needn't be away.
- A deputy whom a draft moves can still see it, and approve it for a manager who doesn't have to approve that move, or its raise or cut.
- A deputy who is barred from approving for a manager is barred for the whole draft, and is refused even if that manager has approved already.
- A `make_top` of whoever is at the top already counts as moving them, so it needs them in person.
- An arrangement outlasts either of the two ceasing to be a manager, and whoever named the deputy can still end it. Being personnel staff doesn't make up for a deputy's not being a manager.
- On the routes for deputies, 403 comes before 400 and 404.

### Limits
- An id is 1 to 40 of a-z, 0-9, - and _. A name or a title is at most 200 bytes, and a reason 2,000 characters, and none of them may be blank. A salary is 0 to 10,000,000,000, with two decimal places.
- The quotas are 100,000 people, 100,000 vacancies, 100 unapplied drafts for each author, and 10,000 changes in a draft, counting each member of a new team.
- A request's body is at most 64 KiB, but a draft's may be 2 MiB, and a list of hires 32 MiB.
- Only submitting is limited by waiting changes, so an author who is over that limit keeps their drafts, which can still go back for approval. `too_many_waiting` comes after every other refusal.
