# Reorganization Drafts

An HTTP service, on Postgres, that keeps a company's reporting lines. Managers draft transfers, vacancies and new teams, and compare the headcount, payroll and layers that each leader would have. The lowest manager above both ends of each move approves it, and so does their own manager if the move brings a raise or a pay cut. Personnel staff then apply the whole draft, or several drafts together, in one step.

**Warning: any manager can work out anyone's salary,** even that of the person at the top. Every manager sees the payroll under every leader, so they only have to draft that person's transfer and read its preview.

## Running it
Postgres 14 or later has to be installed.

    export ADMIN_TOKEN=$(openssl rand -hex 16)
    stet run    # http://127.0.0.1:8080, on a development database

`stet release` builds out/main, which also needs `DATABASE_URL`. `HOST` and `PORT` say where it listens, and `HOSTS` lists the names that it answers to.

In another shell, with the same `ADMIN_TOKEN`:

```sh
call() { token=$1 route=$2; shift 2; curl -s -w '\n' "127.0.0.1:8080$route" -H "Authorization: Bearer $token" "$@"; }
token_for() { call "$ADMIN_TOKEN" "/people/$1/token" --json '{}' | cut -d'"' -f4; }

call "$ADMIN_TOKEN" /people --json '{"people": [
  {"id": "ada", "name": "Ada", "title": "Chief", "salary": 200000},
  {"id": "bo", "name": "Bo", "title": "Head of Product", "salary": 150000, "manager": "ada"},
  {"id": "cy", "name": "Cy", "title": "Head of Sales", "salary": 150000, "manager": "ada"},
  {"id": "di", "name": "Di", "title": "Engineer", "salary": 90000, "manager": "bo"}]}'
ADA=$(token_for ada) BO=$(token_for bo)

call "$BO" /drafts --json '{"title": "Di joins Sales", "changes": [{"type": "transfer", "person": "di", "to": "cy"}]}'
call "$BO" /drafts/1/preview
call "$BO" /drafts/1/submit -X POST
call "$ADA" /drafts/1/approve --json '{"round": 1}'
call "$ADMIN_TOKEN" /drafts/1/apply --json '{"round": 1}'
```

When you upgrade from a build that had no approval for raises, stop all of its copies first, since they'd apply a raise without one. That build won't start on the database afterward. The first start sends back the raises that were waiting, which took 10 s for 600,000 of them.

Likewise, stop all copies of a build from before overtaken drafts, since they'd let one keep its approvals. That build won't start afterward either. The same goes for a build from before deputies, which wouldn't keep `by_deputy` up to date, and for one from before cuts, which would let one person change pay. The first start sends back each submitted draft that now needs a further approval, or has one that would now be refused. Earlier salary changes overtake nothing, and applied drafts stay as they are.

## The API
A *manager* is anyone with a report, or the person at the top. *Personnel* are those whose tokens say so, and the admin.

| Route | Who | What |
|-|-|-|
| `GET /people`, `GET /people/:id` | anyone signed in | The directory, which `?manager=` narrows. A salary is shown to its earner and personnel. `GET /people/:id` also shows their `deputy`, if they have one |
| `POST /people` | personnel | Hires `{people: [{id, name, title, salary, manager?, team?}]}`, all or none |
| `PATCH /people/:id` | personnel | Changes `name`, `title` or `salary` |
| `DELETE /people/:id` | personnel | Records that they've left |
| `POST`, `DELETE /people/:id/token` | the admin | Replaces their token, given `{is_personnel?}`, or revokes it |
| `PUT /people/:id/deputy` | that manager | Names their one deputy, with `{deputy}`, in place of any earlier one |
| `DELETE /people/:id/deputy` | that person, personnel | Ends the arrangement, if there is one |
| `GET /leaders`, `GET /vacancies` | managers, personnel | Today's figures under every leader, and today's vacancies |
| `POST /vacancies/:id/hire` | personnel | Fills a vacancy from outside, with `{id, name}` |
| `POST /drafts` | managers | Starts a draft, with `{title, changes}` |
| `GET /drafts`, `GET /drafts/:id` | author, approvers and their deputies, personnel | Lists drafts, which `?status=` narrows, or shows one and who it's waiting for |
| `GET /drafts/:id/preview` | the same | Its `clashes`, or else the `approvals` that it needs and its `leaders` before and after. Takes `?changed_only=true` |
| `PUT /drafts/:id` | author | Replaces its title and changes, and voids its approvals |
| `DELETE /drafts/:id` | author, personnel | Deletes it, unless it's been applied |
| `POST /drafts/:id/submit`, `/withdraw` | author | Starts a round of approvals, or takes the draft back |
| `POST /drafts/:id/approve` | approvers and their deputies | Takes `{round, for?}` |
| `POST /drafts/:id/reject` | approvers, personnel | Takes `{round, reason}` |
| `POST /drafts/:id/apply` | personnel | Takes `{round}` |
| `GET /joint/preview?drafts=3,5` | personnel, and managers who may see every draft listed | Previews a set of drafts together. Takes `changed_only=true` |
| `POST /joint/apply` | personnel | Applies `{drafts: [{id, round}]}`, all or none, and returns `{applied}`, their ids in ascending order |
| `GET /healthz` | anyone | Says that the server is up |

| A change's `type` | Its fields | What it does |
|-|-|-|
| `transfer` | `person`, `to` | Gives someone a new manager. In any move, their own reports go with them |
| `make_top` | `person` | Puts someone at the top. The same draft has to move the old top |
| `open_vacancy` | `title`, `manager`, `salary` | Adds a vacancy |
| `fill_vacancy` | `vacancy`, `person` | Gives someone the vacancy's manager, title and salary |
| `close_vacancy` | `vacancy` | Removes a vacancy |
| `new_team` | `name`, `leader`, `members?` | Names a leader's team, and moves the members under them |
| `disband_team` | `leader` | Removes the team's name, and moves nobody |

A draft's status goes from `editing` to `pending`, `approved` and `applied`. It may also be `rejected`, or `outdated` if a person or a vacancy that it names has gone. Its `round` goes up each time that it's submitted or sent back, so a decision about an older version is refused.

Filling a vacancy that pays more than the person earns now is a *raise*, and filling one that pays less is a *cut*. Either also needs the manager of its move's approver, unless that approver is at the top. The preview lists that straight after the move's approval, with `"raise": true` or `"cut": true`. A submitted draft goes back when it gains or loses such an approval, or when that turns from one kind to the other, as it can when personnel staff change a salary.

A submitted draft is *overtaken* when applying another draft, or a set, changes the manager, title or salary of someone whom it moves. Going along with one's manager isn't a move. It's also overtaken when personnel staff increase someone's salary, and it puts them in a vacancy that pays less than the new one. No other edit of someone's details overtakes anything. The draft goes back for approval, even if its approvers are the same, unless it has become `outdated`. While it's `pending` or `approved`, its `overtaken` lists all such people since it was last submitted, if there are any.

One author's `pending` and `approved` drafts can hold 20,000 changes in all, counting each member of a new team. A submission that would go over gets 409 `too_many_waiting`.

The company as a whole has no such limit. But applying a draft, hiring into a vacancy and recording a departure each look at every waiting change, while other writes wait, and fail with 503 after 30 s. Personnel staff can then reject or delete some drafts. This was measured on four cores, with drafts of 10,000 transfers:

| Company | Applying, with 240,000 changes waiting | With 3 million | It fails at roughly |
|-|-|-|-|
| 21,000 people, ten to a manager | 0.5 s | 5 s | 18 million, or 900 authors at their limit |
| 100,000 people in two chains, the slowest shape | 2 s | 17 s | 5 million, or 250 authors |

Reads don't wait for such a change, however many writes do. Of a server's 16 connections to the database, writes use at most 9, and the other writes queue in the server, where one that has waited 30 s can get 503. `SQL_POOL` sets the number of connections, and has to be at least 4 for reads to have their own. The queue is only limited by the server's open connections and its memory, of which large bodies may take a quarter. With 1,500 writes waiting for a set of 50,000 transfers, reads took under 0.1 s, and every write succeeded.

Lists of people, vacancies and drafts take `?limit=` and `?after=`, and return `{items, next}`. An error is `{error, code?, field?}`. A write, other than issuing a token, can be retried for a day under an `Idempotency-Key` header. The reply to a write shows the draft as it then is, even on a retry. If that can't be shown, as when it has since been deleted, the reply is 409 `already_done`, and the write was made.

### Deputies
A manager's *deputy* has to be another manager, or naming them gets 400 with `deputy` in `field`. Both routes give 204, or 403 to any other caller, and personnel staff get 404 for an unknown person. The arrangement also ends when either of the two leaves. Naming, replacing or ending a deputy sends no draft back, and approvals that were given stand.

A deputy can list, show and preview the `pending` and `approved` drafts that have their manager as an approver. With `{"round": 1, "for": "ada"}`, Ada's deputy gives Ada's approval, and nobody else's. `for` defaults to the caller. A caller who can't approve for that person gets 403 `not_an_approver`, after the other refusals. So does Ada's deputy if:
- She has to approve that deputy's own move, raise or cut.
- She's one of the two managers whom a raise or a cut needs, and her deputy is the other, or gave the other's standing approval.
- She's at the top, and the draft moves her. The deputy can still see it.

A deputy can't reject for her or pass her rights on, and has none of them while they aren't a manager.

Previews, `waiting_for` and `approved_by` still name Ada. The draft also shows `"by_deputy": {"ada": "cy"}` for as long as that approval stands, and for good once it's applied. With no such approval, it has no such field. Ada can still approve in person. Whichever approval comes first stands, and the second changes nothing.

### Several drafts together
A *set* is 1 to 50 different drafts, listed in any order. Their changes happen at once, as one draft's would, taken in order of draft id, and only the whole is judged for clashes. The same `transfer` in several drafts counts as one move. Each draft needs just the approvals that it needs alone.

A joint preview has a preview's form. Each approval also has its `draft`, within which its `change` counts. Each clash also has `drafts`, those with a change that's part of it. When a set is applied, its drafts get the same `applied_by` and `applied_at`. Other submitted drafts, and the quota on vacancies, are looked at once, against the final company.

After 401 and 403, both routes give the first of these that fits:
1. 400, if the list isn't a set.
2. 404, if any draft doesn't exist or is hidden from the caller.
3. 409 for the lowest draft in the wrong state, with its id as text in `field`. The code is `already_applied` or, for applying, `not_submitted`, `old_round` or `not_approved`.
4. 409 `too_many_changes`, if the drafts hold over 50,000 changes, each counted as for its own limit.
5. For applying, 409 `clash`, `approvers_changed` or `too_many_vacancies`.

With 50,000 moves in a company of 100,000, a joint preview took about 1 s, and applying about 5 s.

## What's proved, and what isn't
**Proved, of what's worked out in memory:**
- If a draft has no clashes, the company that it works out has the same people, each with exactly one chain of managers to the top. Whoever moves is under the manager named, and whoever fills a vacancy has its title and salary. Teams and vacancies start and end as the draft says. Nothing else about anyone changes.
- The same holds for a set, whose changes are just those of its drafts. None is lost or made up, any that isn't a transfer happens as often as it's listed, and a set of one has exactly its draft's changes.
- A leader's direct reports are the people who have them as manager. Their headcount is those plus the headcounts of those reports, with nobody missed or counted twice. Their payroll is those people's salaries, and their layers are the longest chain beneath them.
- When a draft's approvers are listed, every move in it is put to the lowest manager above both of its ends, or to the person at the top if it's a move to or from the top. Only the person at the top approves their own move. A change to a leader's vacancies or team is put to that leader's manager, or to the top if they have none. A raise or a cut is also put to the manager of its move's approver, if there is one, and is marked as the right one of the two. No other approval is asked for.
- A draft can be marked as applied only if everyone who's required has approved it in its current round. Given a different list of approvers, raises or cuts, a submitted draft starts a new round with no approvals.
- A deputy is recorded just when they give an approver's first approval of the round, and a second approval changes nothing. A draft never records a deputy for an approval that it doesn't have, and marking it as applied keeps those that it records. An approver can always approve the current round of a submitted draft in person.
- Given the people whose manager, title or salary has changed, a submitted draft that moves any of them becomes pending or outdated, with no approvals. Going back adds just one to its round.
- Given the number of changes that its author would have waiting, a draft that could otherwise be submitted is refused just when that's over 20,000. Counting them is only tested.

**Proved, of every route, including any that are added:**
- A reorganization is worked out from stored drafts, and from the company as it was last read in the same transaction. Before it's saved, everyone who has to approve those drafts in that company has done so, in person or by a deputy, and each draft has been marked as applied.
- A reorganization changes someone's pay only if the draft that moves them records two different people as giving the approvals of the move's approver and of that approver's manager, or that approver is at the top.
- A reorganization puts the person at the top under someone only if a draft that moves them has their approval, and records no deputy for it.
- An approval is always recorded as given by the caller. It counts as someone else's only if a lookup in the same transaction found the caller to be their deputy. The lookup itself is only tested.
- A deputy can't approve for a manager who, at that moment, has to approve the deputy's own move, raise or cut. If the company later changes so that the manager has to, the draft goes back, but that's only tested.
- After any reorganization, departure or change to vacancies, the submitted drafts are rechecked in the same transaction. The recheck is told exactly whose manager, title or salary a reorganization has changed, so that it can find the overtaken drafts. That it sends back the right ones is only tested.
- Nothing can write to people's rows except reorganizing, recording a departure, hiring, changing details and the two token routes.

These proofs stop at the SQL. They say which functions are called, and with what, but not what a statement reads or writes, or what's put in a reply. The first three assume that working out a reorganization and its approvers finishes. A new function in src/access.stet that hands out writable rows would need a claim of its own in src/main.stet.

**Checked at run time:**
- When a draft or a set is applied, the saved company is read back before the transaction commits, and has to be one tree.
- A saved draft can't be read if it records a deputy for a top whom it moves, or one person behind both approvals of a raise or a cut. Drafts that were applied before those rules are left as they are.
- The database refuses to alter or delete an applied draft, or to let a draft keep its approvals when its changes are edited.

**Only tested:**
- That a draft is refused just when it clashes, which clashes are listed, that its approvers can be listed whenever all that it names exists, and the figures for vacancies. Drawn companies and drafts are compared with a plain version, in src/plain.tests.
- That a shared transfer counts once, which drafts a clash names, that a set's order doesn't matter, and a set's limits and order of refusals.
- That the drafts and rounds which are applied are the ones asked for, that what's saved matches their preview, what `overtaken` shows, and that no other write moves anyone. src/series.tests takes the server and a plain version through 24 series of 210 requests, with five drafts open at once.
- That a new salary sends back the right drafts, even in a race with submitting or applying, and that the first start after an upgrade does. So it's only tested that no draft lowers someone's pay on approvals from before its last increase. Eight more series are about pay and deputies, and src/witness.tests watches every series for that harm, for pay that changes on one person's word, and for a top who is moved on a deputy's.
- That reads don't wait. Every route that reads is tried during every kind of change that holds writes, with 60 of those waiting, and during a departure with 800. test/reads.py does so for three of them, with a set of 50,000 transfers.
- Which drafts count as an author's waiting changes, and for how many. Drawn series of large drafts are compared with the plain version.
- Who is whose deputy, what a deputy sees, that they're refused only when the rules say, what `by_deputy` shows, and that no approval of theirs is saved once the arrangement has ended, even in a race. The series have deputies too.
- Who may see and do what. Besides those series, every route is tried in each role, and with a token that ends while the request is on its way. Scenes are also played twice, with different pay or with and without a draft, and those who may not see that have to get the same replies. How long a reply takes isn't compared.
- Races, crashes and retries, and that a draft or a set is applied whole or not at all through them. test/largest.py takes 100,000 people and drafts of 10,000 changes through the built server, test/joint.py does so for sets of 50,000, test/deputies.py for a deputy and 10,000 approvers, test/pay.py for 10,000 cuts, and test/waiting.py has twelve managers submit all that they may. How long the work takes isn't proved.

NOTES.md has the rules that must always hold, the limits and the smaller rules.
