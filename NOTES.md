# Notes

## Open questions about the spec
None.

## Rules that must always hold
1. Everyone has exactly one chain of managers to the top, whatever drafts are applied, and in whatever order.
2. A leader's headcount is their direct reports plus everyone beneath those reports, and their payroll is what those same people are paid.
3. Each move is approved by the lowest manager above both of its ends. Nobody but the person at the top approves their own move.
4. Nothing moves until everyone who has to approve the draft, as it and the company now stand, has done so. If those people change, it goes back for approval.
5. Only personnel staff apply a draft. It's applied whole or not at all, only once, and with the result that its preview shows.
6. A draft is seen only by its author, its approvers and personnel staff, and by its approvers' deputies while it's `pending` or `approved`. Someone who is neither a manager nor personnel staff sees no pay but their own.
7. Once a token has ended, no request with it starts work, even one that was already on its way. One that's already running may finish.
8. No draft changes someone's pay without the approval of the manager above the move's approver, if there is one, as pay and reporting lines stand when it's applied.
9. A submitted draft always shows the approvals that it needs now.
10. No submission takes its author over 20,000 waiting changes, and nobody else's drafts count toward that.
11. A set of drafts is applied whole or not at all, with the result that its joint preview shows, in whatever order it's listed.
12. Every rule that holds for applying one draft holds for a set, and is checked as strongly.
13. An overtaken draft is never applied on its earlier approvals.
14. An approval counts as a manager's only if they gave it, or their deputy at that moment did, and the draft shows which.
15. Once the arrangement ends, the former deputy can see and do only what they could without it.
16. No draft lowers someone's pay on approvals that were given before that pay was last increased by personnel staff. An increase that an older build saved is the one exception, since nothing recorded it.
17. A draft changes someone's pay only if two different people gave the approvals of the move's approver and that approver's manager, unless the approver is at the top.
18. The person at the top is moved only on their own approval, given in person.

## Other rules
- Every manager sees the payroll under every leader.
- A move's ends are the person's old and new places, and its approver is found in today's tree, not the drafted one. So if one of the two managers is above the other, that one approves, even if they wrote the draft.
- A change to a leader's vacancies or team is approved by that leader's manager. Where nobody is higher, the person at the top approves.
- When a draft goes back for approval, none of its approvals survive, and everyone is asked again.
- A vacancy counts as neither headcount nor payroll. Vacancies and their cost are shown beside those.
- One server holds one company, with one currency and one pay period. A salary is 0 to 10,000,000,000, with two decimal places.
- A leader's figures leave the leader out, so someone with only direct reports has one layer.
- A leader is anyone with a person or a vacancy beneath them. Someone with only a vacancy isn't a manager yet.
- A draft's changes happen at once, so their order doesn't matter. It can move a person, or end a vacancy, only once, and can't fill a vacancy that it opens.
- Filling a vacancy is a raise if it pays more than the person earns now, and a cut if it pays less, by any amount. The higher manager has to approve it even if they wrote the draft. Opening a vacancy needs no such approval, whatever it pays.
- A raise or a cut goes no higher than that, whatever the amount. That holds even if a manager has first moved the person further down, so that their own manager isn't asked.
- A leader has at most one named team. Teams' names needn't differ.
- A draft with clashes can be saved, but not submitted or applied. A loop or a second top is reported one at a time, once the other clashes are mended.
- A submitted draft keeps its approvals when the company or a salary changes, unless it's overtaken, or one of its changes gains or loses an approval, needs one from someone else, or has its further approval turn between a raise and a cut. It then goes back, even if its approvers are the same people as before.
- A draft is overtaken even if it asks for the very move that was applied. An applied move that leaves someone's manager, title and salary as they were overtakes nothing.
- A draft that an older build left submitted goes back before the server takes its first request, if it now needs a further approval, or has one that would now be refused. The others keep their rounds and approvals.
- If a submitted draft comes to clash while its approvers stay the same, and it isn't overtaken, it keeps its status. Its preview shows the clash, and applying it is refused, unless that's in a set that doesn't clash.
- In a set, only a `transfer` counts once. Any other change that two drafts share happens twice, so two vacancies are opened, or it clashes. One draft can't fill a vacancy that another in the set opens.
- A clash's `drafts` are all those that name its unknown person, end its vacancy, start or disband its team (whichever clashed), or else move one of its `people`. A shared transfer counts for each draft that has it.
- If a set is refused with `approvers_changed`, each of its drafts whose approvers have changed goes back, and the others keep their approvals.
- An approver approves the whole draft, and may still reject it until it's applied. A rejection's reason is shown until the next submission.
- A manager can be the deputy of several others, and two can be each other's. A deputy isn't asked first, and the manager needn't be away.
- A deputy whom a draft moves can still see it, and approve it for a manager who doesn't have to approve that move, or its raise or cut. Going along with one's own manager isn't a move.
- A deputy is refused for one of the two managers whom a raise or a cut needs even if that manager has approved already, and for the whole draft, whatever else it holds.
- A `make_top` of whoever is at the top already counts as moving them, so it needs them in person.
- An arrangement outlasts either of the two ceasing to be a manager. The deputy has no rights by it until they're a manager again, even if they're personnel staff. Whoever named them can still end it.
- On the routes for deputies, 403 comes before 400 and 404.
- Drafts are numbered in order, so a manager can tell from a new one's id how many have been started, though nothing about them.
- An applied draft is kept for good, and has no preview.
- Someone who stops being a manager loses an author's rights, and can no longer reach drafts unless they're personnel staff. Any that they've submitted carry on.
- Hires, departures and changes of name, title or salary need no draft.
- Other writes wait while a draft or a set is applied, a vacancy is filled from outside or a departure is recorded, and while the salary is changed of someone whom a submitted draft puts in a vacancy. Reads don't, however many writes are waiting. Changing anyone else's details doesn't read the company or any draft.
- Nobody can leave while they have reports or vacancies, or are at the top. Their token ends when they do, and their id is never used again.
- An id is 1 to 40 of a-z, 0-9, - and _. A name or a title is at most 200 bytes, and a reason 2,000 characters.
- The quotas are 100,000 people, 100,000 vacancies, 100 unapplied drafts for each author, and 10,000 changes in a draft, counting each member of a new team. A draft's body is at most 2 MiB, and a list of hires 32 MiB.
- An author's waiting changes are those in their `pending` and `approved` drafts, counted as for one draft. `too_many_waiting` comes after every other refusal, and leaves the draft as it was.
- Only submitting is limited by waiting changes. An author who is over that limit keeps their drafts, which can still go back for approval. The company as a whole has no such limit.
