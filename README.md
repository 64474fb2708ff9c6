# Reorganization Drafts

An HTTP service, on Postgres, that keeps a company's reporting lines. Managers draft transfers, vacancies and new teams, and compare the headcount, payroll and layers that each leader would have. The lowest manager above both ends of each move approves it, and personnel staff then apply the whole draft in one step.

## Running it
Postgres 14 or later has to be installed.

    export ADMIN_TOKEN=$(openssl rand -hex 16)
    stet run    # http://127.0.0.1:8080, on a development database

`stet release` builds out/main, which also needs `DATABASE_URL`. `HOST` and `PORT` say where it listens, and `HOSTS` lists the names that it answers to.

In another shell, with the same `ADMIN_TOKEN`:

```sh
call() { token=$1 route=$2; shift 2; curl -s -w '\n' "127.0.0.1:8080$route" -H "Authorization: Bearer $token" "$@"; }
token_for() { call "$ADMIN_TOKEN" "/people/$1/token" --json '{}' | cut -d'"' -f4; }

call "$ADMIN_TOKEN" /people --json '{"people": [
  {"id": "ada", "name": "Ada", "title": "Chief", "salary": 200000},
  {"id": "bo", "name": "Bo", "title": "Head of Product", "salary": 150000, "manager": "ada"},
  {"id": "cy", "name": "Cy", "title": "Head of Sales", "salary": 150000, "manager": "ada"},
  {"id": "di", "name": "Di", "title": "Engineer", "salary": 90000, "manager": "bo"}]}'
ADA=$(token_for ada) BO=$(token_for bo)

call "$BO" /drafts --json '{"title": "Di joins Sales", "changes": [{"type": "transfer", "person": "di", "to": "cy"}]}'
call "$BO" /drafts/1/preview
call "$BO" /drafts/1/submit -X POST
call "$ADA" /drafts/1/approve --json '{"round": 1}'
call "$ADMIN_TOKEN" /drafts/1/apply --json '{"round": 1}'
```

## The API
A *manager* is anyone with a report, or the person at the top. *Personnel* are those whose tokens say so, and the admin.

| Route | Who | What |
|-|-|-|
| `GET /people`, `GET /people/:id` | anyone signed in | The directory, which `?manager=` narrows. A salary is shown to its earner and personnel |
| `POST /people` | personnel | Hires `{people: [{id, name, title, salary, manager?, team?}]}`, all or none |
| `PATCH /people/:id` | personnel | Changes `name`, `title` or `salary` |
| `DELETE /people/:id` | personnel | Records that they've left |
| `POST`, `DELETE /people/:id/token` | the admin | Replaces their token, given `{is_personnel?}`, or revokes it |
| `GET /leaders`, `GET /vacancies` | managers, personnel | Today's figures under every leader, and today's vacancies |
| `POST /vacancies/:id/hire` | personnel | Fills a vacancy from outside, with `{id, name}` |
| `POST /drafts` | managers | Starts a draft, with `{title, changes}` |
| `GET /drafts`, `GET /drafts/:id` | author, approvers, personnel | Lists drafts, which `?status=` narrows, or shows one and who it's waiting for |
| `GET /drafts/:id/preview` | the same | Its `clashes`, or else the `approvals` that it needs and its `leaders` before and after. Takes `?changed_only=true` |
| `PUT /drafts/:id` | author | Replaces its title and changes, and voids its approvals |
| `DELETE /drafts/:id` | author, personnel | Deletes it, unless it's been applied |
| `POST /drafts/:id/submit`, `/withdraw` | author | Starts a round of approvals, or takes the draft back |
| `POST /drafts/:id/approve` | approvers | Takes `{round}` |
| `POST /drafts/:id/reject` | approvers, personnel | Takes `{round, reason}` |
| `POST /drafts/:id/apply` | personnel | Takes `{round}` |
| `GET /healthz` | anyone | Says that the server is up |

| A change's `type` | Its fields | What it does |
|-|-|-|
| `transfer` | `person`, `to` | Gives someone a new manager. In any move, their own reports go with them |
| `make_top` | `person` | Puts someone at the top. The same draft has to move the old top |
| `open_vacancy` | `title`, `manager`, `salary` | Adds a vacancy |
| `fill_vacancy` | `vacancy`, `person` | Gives someone the vacancy's manager, title and salary |
| `close_vacancy` | `vacancy` | Removes a vacancy |
| `new_team` | `name`, `leader`, `members?` | Names a leader's team, and moves the members under them |
| `disband_team` | `leader` | Removes the team's name, and moves nobody |

A draft's status goes from `editing` to `pending`, `approved` and `applied`. It may also be `rejected`, or `outdated` if a person or a vacancy that it names has gone. Its `round` goes up each time that it's submitted or sent back, so a decision about an older version is refused.

Lists of people, vacancies and drafts take `?limit=` and `?after=`, and return `{items, next}`. An error is `{error, code?}`. A write, other than issuing a token, can be retried under an `Idempotency-Key` header.

## What's proved, and what isn't
**Proved:**
- The company that a draft works out has as many people as before, each with exactly one chain of managers to the top.
- A leader's headcount is their direct reports plus everyone beneath those reports, with nobody missed or counted twice. Their payroll is those people's salaries, and their layers are the longest chain beneath them.
- Given the two ends of a move, its approver is the lowest manager above both. That's never the person who moves or someone beneath them, except that the top approves their own move.
- A draft can be marked as applied only if everyone who's required has approved it in its current round. Given a different list of approvers, a submitted draft starts a new round with no approvals.
- The function that saves a reorganization is only called after a draft has passed that test in the same transaction.

**Checked at run time:** before a draft's transaction commits, the saved company is read back, and has to be one tree.

**Only tested:** that each kind of change does what it says, and leads to the right approvals; that a sound draft isn't refused; the figures for direct reports and vacancies; that drafts are looked at again when the company changes; that what's saved is the approved draft, and matches its preview; who may see and do what; and races, crashes and retries. test/largest.py takes 100,000 people and drafts of 10,000 changes through the built server.

NOTES.md has the open questions, the limits and the smaller rules.
