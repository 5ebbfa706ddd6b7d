# Mix Batch Allergen Gate

An HTTP service that sequences ice cream runs on each freezer, blocks nut-free runs until a signed washdown, and lets only quality leads release batches.

## Running it
Build it with `stet build`. Then list the staff, each with a name, a role and a token, and start it:

```sh
PLANNER=$(openssl rand -hex 16) OPERATOR=$(openssl rand -hex 16)
CLEANER=$(openssl rand -hex 16) LEAD=$(openssl rand -hex 16)
(umask 077; printf '%s\n' "pam 1 $PLANNER" "otto 2 $OPERATOR" "cleo 3 $CLEANER" "quinn 4 $LEAD" > staff.txt)
tmp/main &
```

The roles are 1 planner, 2 operator, 3 cleaner and 4 quality lead, and any other number can only read. Someone with two roles gets two lines, with different tokens. In place of a token, a line can have `sha256:` and the token's hash in hex. The record shows people by these names, so don't give a name to a second person.

Edits to the file take effect in a second or two. But if it has a bad line, lists nobody or is missing, **the previous tokens go on working, and no batch can be released**: a quality lead's `release` or `release-anyway` gets 503 `staff_file_broken` until the file is mended. The log says what's wrong with it. Until then, someone who was removed can still do everything else, so after you remove someone, look in the log for `reload: done`. To remove everyone, leave just a comment in the file and send SIGHUP.

The settings are `STAFF_FILE` (staff.txt), `DATA` (the folder data), `HOST` (127.0.0.1), `PORT` (8080) and `HOSTS` (the names that it answers to). Once it has data, set `DATA_THERE=1`, so that a lost folder stops the server instead of making every freezer look clean.

## A first shift
```sh
call() { curl -s -X "$2" "127.0.0.1:8080$3" -H "Authorization: Bearer $1" ${4:+--json "$4"}; echo; }
id_of() { cut -d'"' -f4; }

call $LEAD PUT /ingredients/milk '{"contains_nuts": false}'
call $LEAD PUT /ingredients/pecan '{"contains_nuts": true}'
call $PLANNER PUT /recipes/praline '{"ingredients": ["milk", "pecan"]}'
call $PLANNER PUT /recipes/vanilla '{"ingredients": ["milk"]}'
call $PLANNER POST /freezers '{"name": "north"}'
praline=$(call $PLANNER POST /freezers/north/runs '{"recipe": "praline"}' | id_of)
vanilla=$(call $PLANNER POST /freezers/north/runs '{"recipe": "vanilla"}' | id_of)

call $OPERATOR POST /runs/$praline/start
call $OPERATOR POST /runs/$praline/finish
call $OPERATOR POST /runs/$vanilla/start    # 409 needs_washdown
washdown=$(call $CLEANER POST /freezers/north/washdowns | id_of)
call $CLEANER POST /washdowns/$washdown/sign
call $OPERATOR POST /runs/$vanilla/start    # now it starts
call $LEAD POST /batches/$praline/release
```

## Routes
| Route | Who | Body, or what it does |
|-|-|-|
| `PUT /ingredients/:name` | quality lead | `{"contains_nuts"}` |
| `PUT /recipes/:name` | planner, quality lead | `{"ingredients": [names]}` |
| `POST /freezers` | planner | `{"name"}` |
| `POST /freezers/:name/runs` | planner | `{"recipe"}`. Adds a run to the end of the queue |
| `PUT /freezers/:name/queue` | planner | `{"runs": [ids]}`, with each queued run once |
| `POST /runs/:id/cancel` | planner | Takes a run out of its queue |
| `POST /runs/:id/start` | operator | Starts the first run in a queue |
| `POST /runs/:id/finish` | operator | Makes a batch, which has the run's id |
| `POST /runs/:id/abandon` | operator | `{"reason"}`. Makes no batch |
| `POST /freezers/:name/washdowns` | cleaner | Begins a washdown on an idle freezer |
| `POST /washdowns/:id/sign` | cleaner | Signs that it's done |
| `POST /washdowns/:id/void` | cleaner, quality lead | `{"reason"}` |
| `POST /batches/:id/release` | quality lead | Releases a batch for shipping |
| `POST /batches/:id/release-anyway` | quality lead | `{"reason"}`. Only for an exposed batch |

Anyone with a token can `GET` these:
- One thing: `/recipes/:name`, `/freezers/:name` (with its queue), `/runs/:id`, `/washdowns/:id` and `/batches/:id`.
- Lists by name: `/ingredients`, `/recipes` and `/freezers`.
- Lists with the last planned or begun first: `/freezers/:name/runs`, `/freezers/:name/washdowns` and `/batches`. The last takes `?status=awaiting_release` or `released`, and `?exposed=true` or `false`.

A list is `{"items", "next"}`, and takes `?limit=` (up to 200) and `?from=`, which is the previous page's `next`. An error is `{"error", "message"}`. Each action is recorded as `{"by", "at", "step"}`, where `step` gives the true order even if the clock was changed. A query parameter that's unknown is ignored, and so is an empty `status` or `exposed`. To retry a write safely for up to a day, send an `Idempotency-Key` header. A repeat gets the first reply, or 409 `already_done` if that was too large to keep, as a long queue can be. `/healthz` needs no token.

## What the spec left to us
**Why a run is blocked.** A queued run and a refused start both have `blocked_by`, which lists what stops it now, in this order: `nuts_changed`, `run_in_progress`, `washdown_unsigned`, `needs_washdown` or `not_next`. Each has a sentence, and all but the first have the id of the run or washdown that's in the way. In a freezer's queue, `wash_before` also marks each place where the present order will take a washdown.

**Edits after a run is planned.** A queued run's `contains_nuts`, `ingredients` and `wash_before` follow its recipe as it stands, and it records its ingredients when it starts. But if an edit to the recipe or to an ingredient changes whether it contains nuts, it's blocked with `nuts_changed`. A planner should cancel it and plan it again. The block also lifts if the answer changes back. **Only the moments of planning and starting are compared,** so nothing notices a mix that was made while the recipe said otherwise in between. A run that was queued before the service recorded this starts as its recipe stands.

**Abandoned runs.** An abandoned run with nuts needs a washdown just as a finished one does. A run that's canceled before it starts doesn't.

**Washdowns signed by mistake.** Void it. It stays on record and stops counting, so the freezer is blocked again unless another washdown covers it. Any nut-free run that relied on it is *exposed*: it and its batch show `exposed_to`, the id of the last nut run before it. An exposed batch is held until a quality lead records why it's safe, such as a lab result. `GET /batches?exposed=true&status=released` lists those that have been released, for a recall.

## What's proved, and what's tested
The proofs start from an empty store, and trust the server's and the store's libraries.

**No route can break these** (src/safety.stet, src/rules.stet and src/main.stet):
- A nut-free run only starts if each earlier run with nuts on its freezer has ended, and a washdown that began there afterward is signed and not void.
- The same is still true when its batch is released, unless the release records a reason.
- A run records its ingredients as they stand when it starts, and that record never changes.
- A run records whether it has nuts when it's planned, and that never changes. It starts with nuts exactly if it was planned with them, unless it was queued before that was recorded.
- No two runs or washdowns are in progress on a freezer at once, and a freezer is busy exactly while one is.
- Each queued run is in its own freezer's queue exactly once, and nothing else is in a queue. A run only starts from the front, and only a planner changes the order.
- Every finished run has a batch, and no other run does.
- Each kind of change is only made by the roles that the table of routes gives it. Every route but `/healthz` needs a token.
- Each `by` is the name of whoever made that change. Runs, washdowns and releases are only added to, and never rewritten or removed.

The rules in src/rules.stet are also checked before each change is saved. They only look at what it edits, and nothing checks the whole record as the server runs.

**What should be allowed is allowed:**
- An operator can start a run exactly when it's first in the queue of an idle freezer, either the freezer is clean or the run has nuts, and it hasn't gained or lost its nuts since it was planned (where that was recorded). Such a start doesn't panic, unless the store finds its own tables damaged.
- A run that's going can be ended, which leaves its freezer idle.
- A cleaner can begin a washdown on an idle freezer, and can sign one that's in progress, which leaves the freezer idle and clean. A cleaner or a quality lead can void any washdown that isn't void yet.
- A quality lead can release any batch that's waiting, if the staff file was found to be sound and to list them, and not otherwise: with a reason if it's exposed, and without one if it isn't.

Each of those is proved of the function that makes the change. None covers a store that's full, only the first rules out a panic, and that the routes call them as they should is only tested.

**What's read agrees with the record:**
- A batch, or a run that has started, shows `contains_nuts` exactly when it started with an ingredient that had nuts. A batch's `recipe` and `freezer` are its run's.
- A run or a batch has `exposed_to` exactly when it's exposed, and that names the last nut run that it's exposed to. A batch's `status` and `released` are right too.
- Each batch on a page of `GET /batches` matches its `status` and `exposed`. The rows that are searched include every batch that matches, and the filter drops none of those. That the pages between them cover all of those rows is only tested.
- A freezer's `running`, `washing` and `needs_washdown` are right.
- The gate finds nothing in a queued run's way exactly when it can start.

Those are proved of the functions that build a reply from the saved data. They stop short of the routes that call them and the JSON that's sent, and don't cover a panic or the reply to a write.

**These are only tested:**
- Finding whose token it is, and which number stands for which role.
- Finding, at each release, whether the staff file is sound and lists that lead. So it's only tested that a dismissal stops releases within five seconds.
- That ingredients, recipes, freezers and plans are accepted, and saved as they were sent. That includes the order of a queue after a run is added or canceled, or it's reshuffled.
- The rest of what replies show, including the reasons in `blocked_by`, and `wash_before`.
- That people acting at once get the right answers, and that what was acknowledged outlasts crashes, power cuts and disk faults.

Nothing can check that a declaration is true, or that a signed washdown was really done.
