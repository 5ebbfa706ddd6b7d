# Mix Batch Allergen Gate

An HTTP service that sequences ice cream runs on each freezer, blocks nut-free runs until a signed washdown, and lets only quality leads release batches.

## Running it
Build it with `stet build`. Then list the staff, each with a name, a role and a token, and start it:

```sh
PLANNER=$(openssl rand -hex 16) OPERATOR=$(openssl rand -hex 16)
CLEANER=$(openssl rand -hex 16) LEAD=$(openssl rand -hex 16)
(umask 077; printf '%s\n' "pam 1 $PLANNER" "otto 2 $OPERATOR" "cleo 3 $CLEANER" "quinn 4 $LEAD" > staff.txt)
tmp/main &
```

The roles are 1 planner, 2 operator, 3 cleaner and 4 quality lead, and any other number can only read. Someone with two roles gets two lines, with different tokens. In place of a token, a line can have `sha256:` and the token's hash in hex. Edits to the file take effect in about a second. The record shows people by these names, so don't give a name to a second person.

The settings are `STAFF_FILE` (staff.txt), `DATA` (the folder data), `HOST` (127.0.0.1), `PORT` (8080) and `HOSTS` (the names that it answers to). Once it has data, set `DATA_THERE=1`, so that a lost folder stops the server instead of making every freezer look clean.

## A first shift
```sh
call() { curl -s -X "$2" "127.0.0.1:8080$3" -H "Authorization: Bearer $1" ${4:+--json "$4"}; echo; }
id_of() { cut -d'"' -f4; }

call $LEAD PUT /ingredients/milk '{"contains_nuts": false}'
call $LEAD PUT /ingredients/pecan '{"contains_nuts": true}'
call $PLANNER PUT /recipes/praline '{"ingredients": ["milk", "pecan"]}'
call $PLANNER PUT /recipes/vanilla '{"ingredients": ["milk"]}'
call $PLANNER POST /freezers '{"name": "north"}'
praline=$(call $PLANNER POST /freezers/north/runs '{"recipe": "praline"}' | id_of)
vanilla=$(call $PLANNER POST /freezers/north/runs '{"recipe": "vanilla"}' | id_of)

call $OPERATOR POST /runs/$praline/start
call $OPERATOR POST /runs/$praline/finish
call $OPERATOR POST /runs/$vanilla/start    # 409 needs_washdown
washdown=$(call $CLEANER POST /freezers/north/washdowns | id_of)
call $CLEANER POST /washdowns/$washdown/sign
call $OPERATOR POST /runs/$vanilla/start    # now it starts
call $LEAD POST /batches/$praline/release
```

## Routes
| Route | Who | Body, or what it does |
|-|-|-|
| `PUT /ingredients/:name` | quality lead | `{"contains_nuts"}` |
| `PUT /recipes/:name` | planner, quality lead | `{"ingredients": [names]}` |
| `POST /freezers` | planner | `{"name"}` |
| `POST /freezers/:name/runs` | planner | `{"recipe"}`. Adds a run to the end of the queue |
| `PUT /freezers/:name/queue` | planner | `{"runs": [ids]}`, with each queued run once |
| `POST /runs/:id/cancel` | planner | Takes a run out of its queue |
| `POST /runs/:id/start` | operator | Starts the first run in a queue |
| `POST /runs/:id/finish` | operator | Makes a batch, which has the run's id |
| `POST /runs/:id/abandon` | operator | `{"reason"}`. Makes no batch |
| `POST /freezers/:name/washdowns` | cleaner | Begins a washdown on an idle freezer |
| `POST /washdowns/:id/sign` | cleaner | Signs that it's done |
| `POST /washdowns/:id/void` | cleaner, quality lead | `{"reason"}` |
| `POST /batches/:id/release` | quality lead | Releases a batch for shipping |
| `POST /batches/:id/release-anyway` | quality lead | `{"reason"}`. Only for an exposed batch |

Anyone with a token can `GET` these:
- One thing: `/recipes/:name`, `/freezers/:name` (with its queue), `/runs/:id`, `/washdowns/:id` and `/batches/:id`.
- Lists by name: `/ingredients`, `/recipes` and `/freezers`.
- Lists with the last planned or begun first: `/freezers/:name/runs`, `/freezers/:name/washdowns` and `/batches`. The last takes `?status=awaiting_release` or `released`, and `?exposed=true` or `false`.

A list is `{"items", "next"}`, and takes `?limit=` (up to 200) and `?from=`, which is the previous page's `next`. An error is `{"error", "message"}`. Each action is recorded as `{"by", "at", "step"}`, where `step` gives the true order even if the clock was changed. To retry a write safely, send an `Idempotency-Key` header. `/healthz` needs no token.

## What the spec left to us
**Why a run is blocked.** A queued run and a refused start both have `blocked_by`, which lists what stops it now: `run_in_progress`, `washdown_unsigned`, `needs_washdown` or `not_next`. Each has a sentence, and the id of the run or washdown that's in the way. In a freezer's queue, `wash_before` also marks each place where the present order will take a washdown.

**Abandoned runs.** An abandoned run with nuts needs a washdown just as a finished one does. A run that's canceled before it starts doesn't.

**Washdowns signed by mistake.** Void it. It stays on record and stops counting, so the freezer is blocked again unless another washdown covers it. Any nut-free run that relied on it is *exposed*: it and its batch show `exposed_to`, the id of the last nut run before it. An exposed batch is held until a quality lead records why it's safe, such as a lab result. `GET /batches?exposed=true&status=released` lists those that have been released, for a recall.

## What's proved, and what's tested
These are proved of every route, starting from an empty store and trusting the store's library (src/safety.stet and src/rules.stet):
- A nut-free run only starts if each earlier run with nuts on its freezer has ended, and a washdown that began there afterward is signed and not void.
- The same is still true when its batch is released, unless the release records a reason.
- A run records its ingredients as they stand when it starts, and that record never changes.
- No two runs or washdowns are in progress on a freezer at once.
- Only a cleaner signs a washdown, and only a quality lead declares an ingredient or releases a batch. Only a finished run has a batch.
- A signature or a release has the name of whoever made it. Runs, washdowns and releases are only added to, and never rewritten or removed.

The rules in src/rules.stet are also checked before each change is saved.

These are only tested:
- Signing in, which number stands for which role, and who may plan, operate, edit a recipe or void a washdown.
- That a run or a release that should be allowed is allowed, and that runs start in their queue's order.
- What replies show, including `blocked_by`, `wash_before` and `exposed_to`.
- That what was acknowledged outlasts crashes, power cuts and disk faults.

Nothing can check that a declaration is true, or that a signed washdown was really done.
