# Notes

## Open questions about the spec
- **May every manager see all payroll?** The spec has managers compare payroll "under every leader", so they can. That lets a manager work out anyone's salary, by drafting that person's transfer.
- **What are the "ends" of a move?** They're taken to be the person's old and new places, and the approver is found in today's tree, not the drafted one. So if one of the two managers is above the other, that one approves, even if they wrote the draft.
- **Who approves a change that isn't a move?** For a vacancy or a team, it's the manager of the leader who gets or loses it. Where nobody is higher, the person at the top approves.
- **Do any approvals survive when the approvers change?** None do. Everyone is asked again.
- **Does a vacancy count as headcount or payroll?** No. Vacancies and their cost are shown beside those.

## Rules that must always hold
1. Everyone has exactly one chain of managers to the top, whatever drafts are applied, and in whatever order.
2. A leader's headcount is their direct reports plus everyone beneath those reports, and their payroll is what those same people are paid.
3. Each move is approved by the lowest manager above both of its ends. Nobody but the person at the top approves their own move.
4. Nothing moves until everyone who has to approve the draft, as it and the company now stand, has done so. If those people change, it goes back for approval.
5. Only personnel staff apply a draft. It's applied whole or not at all, only once, and with the result that its preview shows.
6. A draft is seen only by its author, its approvers and personnel staff. Someone who is neither a manager nor personnel staff sees no pay but their own.
