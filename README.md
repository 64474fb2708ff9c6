# Reorganization Drafts

This is an HTTP service, on Postgres, that keeps a company's reporting lines and lets managers reorganize them safely. A manager drafts transfers, vacancies and new teams, and compares the headcount, payroll and layers that each leader would have. The lowest manager above both ends of each move approves it, and so does their own manager if the move brings a raise or a pay cut. Personnel staff then apply the whole draft, or several drafts together, in one step.

**Warning: any manager can work out anyone's salary,** even that of the person at the top. Every manager sees the payroll under every leader, so they only have to draft that person's transfer and read its preview.

Two more things may surprise you:
- **Personnel staff can set their own pay.** Hires, departures and changes of name, title or salary need no draft, and nobody approves them.
- **Revoking a manager's token leaves their deputy in place.** The deputy can go on approving for them until the arrangement is ended too.

## A first reorganization
You need Stet, Postgres 14 or later, and curl 7.82 or later. Start the server from this folder. It makes a development database of its own, and listens on http://127.0.0.1:8080.

    ADMIN_TOKEN=only-for-this-example stet run

Once it says that it's ready, run the steps below in a second shell. They expect that database to be empty, so they work once.

**1. Hire four people.** Ada is at the top, Bo and Cy report to her, and Di reports to Bo. The admin then issues tokens to Ada and Bo. `call` sends a request with a token, and prints the reply.

```sh
ADMIN=only-for-this-example
call() { token=$1 route=$2; shift 2; curl -s -w '\n' "127.0.0.1:8080$route" -H "Authorization: Bearer $token" "$@"; }
token_for() { call "$ADMIN" "/people/$1/token" --json '{}' | cut -d'"' -f4; }

call "$ADMIN" /people --json '{"people": [
  {"id": "ada", "name": "Ada", "title": "Chief", "salary": 200000},
  {"id": "bo", "name": "Bo", "title": "Head of Product", "salary": 150000, "manager": "ada"},
  {"id": "cy", "name": "Cy", "title": "Head of Sales", "salary": 150000, "manager": "ada"},
  {"id": "di", "name": "Di", "title": "Engineer", "salary": 90000, "manager": "bo"}]}'
ADA=$(token_for ada) BO=$(token_for bo)
```

**2. Bo drafts Di's transfer to Cy, and previews it.** Nobody moves yet.

```sh
call "$BO" /drafts --json '{"title": "Di joins Sales", "changes": [{"type": "transfer", "person": "di", "to": "cy"}]}'
call "$BO" /drafts/1/preview
```

Look for three things in the preview. `clashes` is empty, so the draft can be submitted. `approvals` names Ada, since she's the lowest manager above both Bo and Cy. And `leaders` has each leader's figures `before` and `after`: a headcount of 1 and a payroll of 90,000 pass from Bo to Cy, and Ada's figures stay the same.

**3. Bo submits the draft, and Ada approves it.** Its `status` becomes `pending` in round 1, and then `approved`. She names the round, so that she can't approve a version that she hasn't seen.

```sh
call "$BO" /drafts/1/submit -X POST
call "$ADA" /drafts/1/approve --json '{"round": 1}'
```

**4. The admin applies it,** as any of the personnel staff could. Its `status` becomes `applied`, and Di's `manager` is now `cy`.

```sh
call "$ADMIN" /drafts/1/apply --json '{"round": 1}'
call "$ADMIN" /people/di
```

## The API
A *manager* is anyone with a report, or the person at the top. *Personnel* are those whose tokens say so, and the admin.

| Route | Who | What |
|-|-|-|
| `GET /people` | anyone signed in | Lists the directory, which `?manager=` narrows. It never shows a salary |
| `GET /people/:id` | anyone signed in | Shows one person, with their `deputy` if they have one. Only that person and personnel see their `salary` |
| `POST /people` | personnel | Hires `{people: [{id, name, title, salary, manager?, team?}]}`, all or none |
| `PATCH /people/:id` | personnel | Changes `name`, `title` or `salary` |
| `DELETE /people/:id` | personnel | Records that they've left |
| `POST`, `DELETE /people/:id/token` | the admin | Replaces their token, given `{is_personnel?}`, or revokes it |
| `PUT /people/:id/deputy` | that manager | Names their one deputy, with `{deputy}`, in place of any earlier one |
| `DELETE /people/:id/deputy` | that person, personnel | Ends the arrangement, if there is one |
| `GET /leaders`, `GET /vacancies` | managers, personnel | Today's figures under every leader, and today's vacancies |
| `POST /vacancies/:id/hire` | personnel | Fills a vacancy from outside, with `{id, name}` |
| `POST /drafts` | managers | Starts a draft, with `{title, changes}` |
| `GET /drafts`, `GET /drafts/:id` | author, approvers and their deputies, personnel | Lists drafts, which `?status=` narrows, or shows one and who it's waiting for |
| `GET /drafts/:id/preview` | the same | Its `clashes`, or else the `approvals` that it needs and its `leaders` before and after. Takes `?changed_only=true` |
| `PUT /drafts/:id` | author | Replaces its title and changes, and voids its approvals |
| `DELETE /drafts/:id` | author, personnel | Deletes it, unless it's been applied |
| `POST /drafts/:id/submit`, `/withdraw` | author | Starts a round of approvals, or takes the draft back |
| `POST /drafts/:id/approve` | approvers and their deputies | Takes `{round, for?}` |
| `POST /drafts/:id/reject` | approvers, personnel | Takes `{round, reason}` |
| `POST /drafts/:id/apply` | personnel | Takes `{round}` |
| `GET /joint/preview?drafts=3,5` | personnel, and managers who may see every draft listed | Previews a set of drafts together. Takes `changed_only=true` |
| `POST /joint/apply` | personnel | Applies `{drafts: [{id, round}]}`, all or none, and returns `{applied}`, their ids in ascending order |
| `GET /healthz` | anyone | Says that the server is up |

Lists of people, vacancies and drafts take `?limit=` and `?after=`, and return `{items, next}`. An error is `{error, code?, field?}`. A write, other than issuing a token, can be retried for a day under an `Idempotency-Key` header. The reply to a write shows the draft as it then is, even on a retry. If that can't be shown, as when it has since been deleted, the reply is 409 `already_done`, and the write was made.

### Drafts
| A change's `type` | Its fields | What it does |
|-|-|-|
| `transfer` | `person`, `to` | Gives someone a new manager. In any move, their own reports go with them |
| `make_top` | `person` | Puts someone at the top. The same draft has to move the old top |
| `open_vacancy` | `title`, `manager`, `salary` | Adds a vacancy |
| `fill_vacancy` | `vacancy`, `person` | Gives someone the vacancy's manager, title and salary |
| `close_vacancy` | `vacancy` | Removes a vacancy |
| `new_team` | `name`, `leader`, `members?` | Names a leader's team, and moves the members under them |
| `disband_team` | `leader` | Removes the team's name, and moves nobody |

A draft's status goes from `editing` to `pending`, `approved` and `applied`. It may also be `rejected`, or `outdated` if a person or a vacancy that it names has gone. Its `round` goes up each time that it's submitted or sent back, so a decision about an older version is refused.

A move needs the lowest manager above both of its ends. A change to a leader's vacancies or team needs that leader's manager. Where nobody is higher, the person at the top approves. A submitted draft keeps its approvals as the company changes, unless it comes to need different ones or is overtaken.

Filling a vacancy that pays more than the person earns now is a *raise*, and filling one that pays less is a *cut*. Either also needs the manager of its move's approver, unless that approver is at the top. The preview lists that straight after the move's approval, with `"raise": true` or `"cut": true`. A submitted draft goes back when it gains or loses such an approval, or when that turns from one kind to the other, as it can when personnel staff change a salary.

A submitted draft is *overtaken* when applying another draft, or a set, changes the manager, title or salary of someone whom it moves. Going along with one's manager isn't a move. It's also overtaken when personnel staff increase someone's salary, and it puts them in a vacancy that pays less than the new one. No other edit of someone's details overtakes anything. The draft goes back for approval, even if its approvers are the same, unless it has become `outdated`. While it's `pending` or `approved`, its `overtaken` lists all such people since it was last submitted, if there are any.

One author's `pending` and `approved` drafts can hold 20,000 changes in all, counting each member of a new team. A submission that would go over gets 409 `too_many_waiting`.

### Deputies
A manager's *deputy* has to be another manager, or naming them gets 400 with `deputy` in `field`. Both routes give 204, or 403 to any other caller, and personnel staff get 404 for an unknown person. The arrangement also ends when either of the two leaves. Naming, replacing or ending a deputy sends no draft back, and approvals that were given stand.

A deputy can list, show and preview the `pending` and `approved` drafts that have their manager as an approver. With `{"round": 1, "for": "ada"}`, Ada's deputy gives Ada's approval, and nobody else's. `for` defaults to the caller. A caller who can't approve for that person gets 403 `not_an_approver`, after the other refusals. So does Ada's deputy if:
- She has to approve that deputy's own move, raise or cut.
- She's one of the two managers whom a raise or a cut needs, and her deputy is the other, or gave the other's standing approval.
- She's at the top, and the draft moves her. The deputy can still see it.

A deputy can't reject for her or pass her rights on, and has none of them while they aren't a manager.

Previews, `waiting_for` and `approved_by` still name Ada. The draft also shows `"by_deputy": {"ada": "cy"}` for as long as that approval stands, and for good once it's applied. With no such approval, it has no such field. Ada can still approve in person. Whichever approval comes first stands, and the second changes nothing.

### Several drafts together
A *set* is 1 to 50 different drafts, listed in any order. Their changes happen at once, as one draft's would, taken in order of draft id, and only the whole is judged for clashes. The same `transfer` in several drafts counts as one move. Each draft needs just the approvals that it needs alone.

A joint preview has a preview's form. Each approval also has its `draft`, within which its `change` counts. Each clash also has `drafts`, those with a change that's part of it. When a set is applied, its drafts get the same `applied_by` and `applied_at`. Other submitted drafts, and the quota on vacancies, are looked at once, against the final company.

After 401 and 403, both routes give the first of these that fits:
1. 400, if the list isn't a set.
2. 404, if any draft doesn't exist or is hidden from the caller.
3. 409 for the lowest draft in the wrong state, with its id as text in `field`. The code is `already_applied` or, for applying, `not_submitted`, `old_round` or `not_approved`.
4. 409 `too_many_changes`, if the drafts hold over 50,000 changes, each counted as for its own limit.
5. For applying, 409 `clash`, `approvers_changed` or `too_many_vacancies`.

## What's proved, and what isn't
`stet prove` checks the proofs, which hold for every input. `stet test --scripts` runs the tests, which only try some.

**These are proved of what's worked out in memory:**
- If a draft has no clashes, the company that it works out has the same people, each with exactly one chain of managers to the top. Whoever moves is under the manager named, and whoever fills a vacancy has its title and salary. Teams and vacancies start and end as the draft says, and nothing else about anyone changes.
- The same holds for a set. None of its drafts' changes is lost or made up, any that isn't a transfer happens as often as it's listed, and a set of one has exactly its draft's changes.
- A leader's headcount is the people who have them as manager, plus the headcounts of those people, with nobody missed or counted twice. Their payroll is the salaries of everyone counted, and their layers are the longest chain beneath them.
- When a draft's approvals are listed, they're just those that "Drafts" describes above, and each raise or cut is marked as the right one of the two. Only the person at the top approves their own move.
- A draft can be marked as applied only if everyone who's required has approved it in its current round. Given different approvers, raises or cuts, or the people who overtake it, a submitted draft loses its approvals, and goes back by just one round unless it's outdated.
- An approver can always approve the current round of a submitted draft in person. A deputy is recorded just when they give an approver's first approval of the round, and a second approval changes nothing. A draft never records a deputy for an approval that it doesn't have, and keeps those that it records when it's applied.
- Given the number of changes that its author would have waiting, a draft that could otherwise be submitted is refused just when that's over 20,000.

**These are proved of every route, including any that are added:**
- A reorganization is worked out from stored drafts, and from the company as it was last read in the same transaction. Before it's saved, everyone who has to approve those drafts has done so, in person or by a deputy, and each draft has been marked as applied.
- It changes someone's pay only if the draft that moves them records two different people as approving for the move's approver and that approver's manager, or that approver is at the top.
- It puts the person at the top under someone only if a draft that moves them has their approval, and records no deputy for it.
- An approval is always recorded as given by the caller. It counts as someone else's only if a lookup in the same transaction found the caller to be their deputy, and that manager doesn't at that moment have to approve the deputy's own move, raise or cut.
- After any reorganization, departure or change to vacancies, drafts are rechecked in the same transaction. The recheck is told exactly whose manager, title or salary a reorganization has changed.
- Nothing can write to people's rows except reorganizing, recording a departure, hiring, changing details and the two token routes.

The proofs about routes stop at the SQL. They say which functions are called, and with what, but not what a statement reads or writes, or what's put in a reply. The first three assume that working out a reorganization and its approvers finishes. A new function in src/access.stet that hands out writable rows would need a claim of its own in src/main.stet.

**These are checked as the server runs:**
- When a draft or a set is applied, the saved company is read back before the transaction commits, and has to be one tree.
- A saved draft can't be read if it records a deputy for a top whom it moves, or one person behind both approvals of a raise or a cut. Drafts that were applied before those rules are left as they are.
- The database refuses to alter or delete an applied draft, or to let a draft keep its approvals when its changes are edited.

**The rest is only tested:**
- Tests check that a draft is refused just when it clashes, which clashes are listed, that its approvers can be listed whenever all that it names exists, and the figures for vacancies. For a set, they check that a shared transfer counts once, which drafts a clash names, that its order doesn't matter, and its limits and order of refusals.
- They check that the drafts and rounds which are applied are the ones asked for, that what's saved matches their preview, that no other write moves anyone, and how an author's waiting changes are counted.
- They check that the right drafts go back after a change to the company, a new salary or an upgrade, even in a race, and what `overtaken` shows. So it's only tested that no draft lowers someone's pay on approvals from before its last increase, and that a deputy's approval never comes to cover their own move.
- They check the lookup of who is whose deputy, what a deputy sees, that they're refused only when the rules say, what `by_deputy` shows, and that no approval of theirs is saved once the arrangement has ended.
- They check who may see and do what. Every route is tried in each role, and with a token that ends while the request is on its way. Those who may not see some pay or a draft have to get the same replies when it differs, but how long a reply takes isn't compared.
- They check races, crashes and retries, that a draft or a set is applied whole or not at all through them, and that reads don't wait for writes. How long the work takes isn't proved.

Most of those tests are scenes in src/scenes/, which run the real server. src/series.tests also takes the server and a plain version of it through drawn series of requests, while src/witness.tests watches for harm to someone's pay or to the person at the top. The scripts in test/ take the largest companies, drafts and sets through the built server.

## Deploying it
`stet release` builds out/main, and any number of copies can share one database. It reads these settings:

| Setting | What it's for |
|-|-|
| `ADMIN_TOKEN` | The admin's token, of at least 16 bytes. Make a random one, as with `openssl rand -hex 16` |
| `DATABASE_URL` | The database |
| `HOST`, `PORT` | Where it listens, which is 127.0.0.1 and 8080 by default |
| `HOSTS` | The names that it answers to |
| `SQL_POOL` | How many connections to the database it has, which is 16 by default |

### Upgrading
Stop every old copy before you start a new build, since an old one wouldn't keep any new rules. The first start migrates the database, and an older build may refuse to start on it afterward.

Before it takes a request, that start sends back each submitted draft that now needs a further approval, or has one that would now be refused. That took 10 s for 600,000 raises. Other drafts keep their rounds and approvals.

### How long writes take
Applying a draft or a set, hiring into a vacancy and recording a departure each look at every waiting change, and the company as a whole has no limit on those. Other writes wait meanwhile, and the change fails with 503 after 30 s. Personnel staff can then reject or delete some drafts. This was measured on four cores, with drafts of 10,000 transfers:

| Company | Applying, with 240,000 changes waiting | With 3 million | It fails at roughly |
|-|-|-|-|
| 21,000 people, ten to a manager | 0.5 s | 5 s | 18 million, or 900 authors at their limit |
| 100,000 people in two chains, the slowest shape | 2 s | 17 s | 5 million, or 250 authors |

Small drafts cost more for each change than the table shows. With 21,000 people and 180,000 waiting drafts of one transfer each, a departure took 5.7 s.

With 50,000 moves in a company of 100,000, a joint preview took about 1 s, and applying the set about 5 s.

Other writes also wait while the salary is changed of someone whom a submitted draft puts in a vacancy. Changing anyone else's details doesn't read the company or any draft.

### Connections
Reads don't wait for a long change, however many writes do. With 1,500 writes waiting for a set of 50,000 transfers, reads took under 0.1 s, and every write succeeded.

That's because writes take turns for 9 of a server's 16 connections. `SQL_POOL` has to be at least 4 for reads to have their own. The other writes queue in the server, where one that has waited 30 s can get 503. The queue is only limited by the server's open connections and its memory, of which large bodies may take a quarter.

Slow uploads of large lists of hires can hold up other writes, because a list of over 2 MiB is read during its turn. Twelve that stalled got another write a 503. Only personnel staff can send one.

NOTES.md has the rules that must always hold, the limits and the smaller rules.
