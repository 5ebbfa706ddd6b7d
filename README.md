# Mix Batch Allergen Gate

An HTTP service that sequences ice cream runs on each freezer, blocks nut-free runs until a signed washdown, and lets only quality leads release batches. If an ingredient turns out to have had nuts, it traces and holds what they reached.

## Running it
Build it with `stet build`. Then list the staff, each with a name, a role and a token, and start it:

```sh
PLANNER=$(openssl rand -hex 16) OPERATOR=$(openssl rand -hex 16)
CLEANER=$(openssl rand -hex 16) LEAD=$(openssl rand -hex 16)
(umask 077; printf '%s\n' "pam 1 $PLANNER" "otto 2 $OPERATOR" "cleo 3 $CLEANER" "quinn 4 $LEAD" > staff.txt)
tmp/main &
```

The roles are 1 planner, 2 operator, 3 cleaner and 4 quality lead, and any other number can only read. Someone with two roles gets two lines, with different tokens. In place of a token, a line can have `sha256:` and the token's hash in hex. The record shows people by these names, so don't give a name to a second person.

Edits to the file take effect in a second or two. But if it has a bad line, lists nobody or is missing, **the previous tokens go on working, but nobody can release a batch, withdraw an alert, declare anything nut-free or save a recipe**. Those four go by the file itself, and get 503 `staff_file_broken` until the file is mended. The log says what's wrong with it. Until then, someone who was removed can still do everything else, so after you remove someone, look in the log for `reload: done`. To remove everyone, leave just a comment in the file and send SIGHUP.

Those four read the file as they arrive. **One that isn't done within three seconds,** as behind a backlog, changes nothing and gets 503 `waited_too_long`, so send it again. That way none takes effect more than five seconds after an edit that forbids it, so long as the disk saves a change within the other two.

The settings are `STAFF_FILE` (staff.txt), `DATA` (the folder data), `HOST` (127.0.0.1), `PORT` (8080) and `HOSTS` (the names that it answers to). Once it has data, set `DATA_THERE=1`, so that a lost folder stops the server instead of making every freezer look clean.

## A first shift
```sh
call() { curl -s -X "$2" "127.0.0.1:8080$3" -H "Authorization: Bearer $1" ${4:+--json "$4"}; echo; }
id_of() { cut -d'"' -f4; }

call $LEAD PUT /ingredients/milk '{"contains_nuts": false}'
call $LEAD PUT /ingredients/pecan '{"contains_nuts": true}'
call $PLANNER PUT /recipes/praline '{"ingredients": ["milk", "pecan"]}'
call $PLANNER PUT /recipes/vanilla '{"ingredients": ["milk"]}'
call $PLANNER POST /freezers '{"name": "north"}'
praline=$(call $PLANNER POST /freezers/north/runs '{"recipe": "praline"}' | id_of)
vanilla=$(call $PLANNER POST /freezers/north/runs '{"recipe": "vanilla"}' | id_of)

call $OPERATOR POST /runs/$praline/start
call $OPERATOR POST /runs/$praline/finish
call $OPERATOR POST /runs/$vanilla/start    # 409 needs_washdown
washdown=$(call $CLEANER POST /freezers/north/washdowns | id_of)
call $CLEANER POST /washdowns/$washdown/sign
call $OPERATOR POST /runs/$vanilla/start    # now it starts
call $LEAD POST /batches/$praline/release
```

## Routes
| Route | Who | Body, or what it does |
|-|-|-|
| `PUT /ingredients/:name` | quality lead | `{"contains_nuts"}` |
| `PUT /recipes/:name` | planner, quality lead | `{"ingredients": [names]}` |
| `POST /freezers` | planner | `{"name"}` |
| `POST /freezers/:name/runs` | planner | `{"recipe"}`. Adds a run to the end of the queue |
| `PUT /freezers/:name/queue` | planner | `{"runs": [ids]}`, with each queued run once |
| `POST /runs/:id/cancel` | planner | Takes a run out of its queue |
| `POST /runs/:id/start` | operator | Starts the first run in a queue |
| `POST /runs/:id/finish` | operator | Makes a batch, which has the run's id |
| `POST /runs/:id/abandon` | operator | `{"reason"}`. Makes no batch |
| `POST /freezers/:name/washdowns` | cleaner | Begins a washdown on an idle freezer |
| `POST /washdowns/:id/sign` | cleaner | Signs that it's done |
| `POST /washdowns/:id/void` | cleaner, quality lead | `{"reason"}` |
| `POST /batches/:id/release` | quality lead | Releases a batch for shipping |
| `POST /batches/:id/release-anyway` | quality lead | `{"reason"}`. Only for an exposed batch |
| `POST /batches/:id/release-through` | quality lead | Releases what's waiting on this batch's freezer, up to this batch |
| `POST /batches/:id/reject` | quality lead | `{"reason"}`. Scraps a batch, or recalls one that was released |
| `POST /alerts` | quality lead | `{"ingredient", "reason"}` and an optional `since`. Says that the ingredient had nuts |
| `POST /alerts/:id/withdraw` | quality lead | `{"reason"}`. For a false alarm |

A `reason` needs at least one letter or digit, in any script. A release can't be undone, so all three kinds get 400 for any query parameter, and `release` and `release-through` get 400 for any body but an empty one or `{}`.

Anyone with a token can `GET` these:
- One thing: `/recipes/:name`, `/freezers/:name` (with its queue), `/runs/:id`, `/washdowns/:id`, `/batches/:id` and `/alerts/:id`.
- Lists by name: `/ingredients`, `/recipes` and `/freezers`.
- Lists with the last planned, begun or raised first: `/freezers/:name/runs`, `/freezers/:name/washdowns`, `/alerts` and `/batches`. The last takes `?status=awaiting_release`, `released`, `rejected` or `recalled`, `?exposed=true` or `false`, and `?alert=ID`.

A list is `{"items", "next"}`, and takes `?limit=` (up to 200) and `?from=`, which is the previous page's `next`. An error is `{"error", "message"}`. Each action is recorded as `{"by", "at", "step"}`, where `step` gives the true order even if the clock was changed. Except in a release, a query parameter that's unknown is ignored, and so is an empty `status`, `exposed` or `alert`. To retry a write safely for up to a day, send an `Idempotency-Key` header. A repeat gets the first reply, or 409 `already_done` if that was too large to keep, as a long queue can be. `/healthz` needs no token.

## Releasing a shift's batches
`POST /batches/:id/release-through` releases the batches that are `awaiting_release`, among the named one and those that finished before it on the same freezer. The named batch only marks where to stop, so it may have any status. One request releases at most 200, in the order that they finished, with one `released` stamp and no `reason`. The reply is `{"released": [ids], "more"}`, and `more` says whether sending it again now would release others.

**A held batch is passed over, and the reply doesn't mention it.** That's one that's exposed, or that a standing alert covers. So `more: false` doesn't mean that everything up to there may ship: go by `released`. What's left is in `GET /batches?status=awaiting_release`, with `exposed_to` or `alerts`.

Each held batch that it passes is checked against every alert. With 20,000 held batches and 300 standing alerts, that took 0.7 s. The store gives a change about a second, and past that the request gets 422 `over_cpu` and releases nothing.

## When an ingredient had nuts after all
**Raise an alert.** It declares that the ingredient contains nuts, and *covers* each run that has started with it and is recorded as nut-free, on any freezer, even one that's going or was abandoned. `run_count` says how many. No later edit changes which they are. With `since`, a time written like `at`, it only covers runs whose `started.at` is then or later. **That trusts the clock:** a run that started while the server's clock was behind can be missed, so if in doubt, leave `since` out.

**While it stands,**
- A covered run and its batch show it in `alerts`, oldest first. Their `contains_nuts` and `ingredients` stay as recorded, to match the packaging.
- A covered batch that's waiting gets 409 `undeclared_nuts` from both `release` and `release-anyway`.
- A covered run counts as a run with nuts for its freezer and for later runs. So the freezer needs a washdown unless it has had one since, and nut-free runs that followed it unwashed are exposed.
- A queued run that was planned nut-free before the alert is *blocked* with `planned_before_alert`, if its recipe had the ingredient when it was planned or when the alert was raised. Its mix may be from the bad lot, so neither `since` nor any later edit matters. A planner should cancel it and plan it again.
- `GET /batches?alert=ID` is the recall list. It has the batches that the alert covers, and the nut-free ones that followed a covered run unwashed, whichever run their `exposed_to` names.

It stops no run that's going, and takes back no release.

**What older data doesn't say blocks nothing.** A run that was queued before plans recorded their nuts is never blocked by an alert. And the service used to keep just the last version of a recipe, so it doesn't know what one had before the last time that an earlier release saved it. If that was after a run was planned, only the moment of the alert counts, and if it was after the alert too, neither does. Plan such runs again when you upgrade.

Each queued run is checked against each standing alert that came after it. With 500 runs of 100 ingredients, reading or reshuffling the queue took 0.1 s with 30 such alerts, and 0.7 s with 300.

**Reject a batch** to record that it's scrapped or recalled, with an alert or without. One that was waiting becomes `rejected`, and one that was released becomes `recalled` and still shows its release. Both show `rejected` and `rejection_reason`. After that, a release or another rejection gets 409 `already_rejected`. It doesn't make a freezer clean.

**Withdraw an alert** that was a false alarm. It stays on record, with `withdrawn` and `withdrawal_reason`, but stops counting, and its recall list is empty. Rejections stay, and so does the declaration, so declare the ingredient nut-free again if it is.

## What the spec left to us
**Why a run is blocked.** A queued run and a refused start both have `blocked_by`, which lists what stops it now, in this order: `nuts_changed`, `planned_before_alert`, `run_in_progress`, `washdown_unsigned`, `needs_washdown` or `not_next`. Each has a sentence, and all but the first have the id of the `alert`, `run` or `washdown` that's in the way. Of several alerts, it's the oldest. In a freezer's queue, `wash_before` also marks each place where the present order will take a washdown.

**Edits after a run is planned.** A queued run's `contains_nuts`, `ingredients` and `wash_before` follow its recipe as it stands, and it records its ingredients when it starts. But if an edit to the recipe or to an ingredient changes whether it contains nuts, it's blocked with `nuts_changed`. A planner should cancel it and plan it again. That block also lifts if the answer changes back, unlike an alert's. **Only the moments of planning and starting are compared,** so nothing notices a mix that was made while the recipe said otherwise in between. A run that was queued before the service recorded this starts as its recipe stands.

**Abandoned runs.** An abandoned run with nuts needs a washdown just as a finished one does. A run that's canceled before it starts doesn't.

**Washdowns signed by mistake.** Void it. It stays on record and stops counting, so the freezer is blocked again unless another washdown covers it. Any nut-free run that relied on it is *exposed*: it and its batch show `exposed_to`, the id of the last run before it that had nuts or is covered by a standing alert. An exposed batch is held until a quality lead records why it's safe, such as a lab result. `GET /batches?exposed=true&status=released` lists those that have been released, for a recall.

## What's proved, and what's tested
The proofs trust the server's and the store's libraries. They start from an empty store, so they don't vouch for data that an earlier version saved.

Below, a freezer is *clean* if each run on it that had nuts, or that a standing alert covers, has ended, and a washdown that began there afterward is signed and not void. A nut-free run is *exposed* if, as the record stands now, its freezer wasn't clean when it started. A batch is *held* if it's exposed, or a standing alert covers it.

**No route can break these** (src/safety.stet, src/rules.stet and src/main.stet):
- A nut-free run only starts on a clean freezer.
- A batch is never released while it's exposed, unless the release records a reason.
- A batch is never released while a standing alert covers it, or once it has been rejected.
- A run that a standing alert blocks never starts. No edit changes what a recipe is recorded to have had earlier, so none lifts that block.
- An alert records just the runs that it covers, and raising it leaves its ingredient declared as containing nuts.
- A run records its ingredients as they stand when it starts, and that record never changes.
- A run records whether it has nuts when it's planned, and that never changes. It starts with nuts exactly if it was planned with them, unless it was queued before that was recorded.
- No two runs or washdowns are in progress on a freezer at once, and a freezer is busy exactly while one is.
- Each queued run is in its own freezer's queue exactly once, and nothing else is in a queue. A run only starts from the front, and only a planner changes the order.
- Every finished run has a batch, and no other run does.
- Each kind of change is only made by the roles that the table of routes gives it. Every route but `/healthz` needs a token.
- Each `by` is the name of whoever made that change. Runs, washdowns, releases, rejections and alerts are only added to, and never rewritten or removed.

The rules in src/rules.stet are also checked before each change is saved. They only look at what it edits, and nothing checks the whole record as the server runs.

**What should be allowed is allowed:**
- An operator can start a run exactly when it's first in the queue of an idle freezer, either the freezer is clean or the run has nuts, it hasn't gained or lost its nuts since it was planned (where that was recorded), and no alert blocks it. Such a start doesn't panic, unless the store finds its own tables damaged.
- A run that's going can be ended, which leaves its freezer idle.
- A cleaner can begin a washdown on an idle freezer, and can sign one that's in progress, which leaves the freezer idle and clean. A cleaner or a quality lead can void any washdown that isn't void yet.
- A quality lead can release any batch that's waiting and that no standing alert covers: with a reason if it's exposed, and without one if it isn't.
- A quality lead can reject any batch that isn't rejected yet, and raise an alert on any declared ingredient unless its `since` is in the future.
- A quality lead can withdraw any alert that stands, and release through any batch.
- The exception is that a release of any kind, or a withdrawal, is refused unless the staff file was found to be sound and to list that lead, and the request is done within three seconds.

**Releasing through a batch** (src/shifts.stet):
- It changes no batch that finished after the named one, or on another freezer.
- It lists exactly the batches that it changed. Each was waiting, and is now released with the same stamp, in that lead's name, and with no reason. If it refuses, it changes none.
- The list has each batch up to there that's waiting and isn't held, once and in the order that they finished, or just the first 200 of them. `more` is true exactly when such a batch is left.

**What's read agrees with the record:**
- A batch, or a run that has started, shows `contains_nuts` exactly when it started with an ingredient that had nuts. A batch's `recipe` and `freezer` are its run's.
- A run or a batch has `exposed_to` exactly when it's exposed, and that names the last run that it's exposed to. A batch's `status`, `released` and `rejected` are right too.
- A run's or a batch's `alerts` has just the standing alerts that cover it, and is absent if there are none.
- Each batch on a page of `GET /batches` matches its `status`, `exposed` and `alert`. The filters drop no batch that matches. Splitting the matches into pages is only tested, so it isn't proved that a recall list is complete once it's paged.
- A freezer's `running`, `washing` and `needs_washdown` are right.
- The check behind `blocked_by` finds nothing in a queued run's way exactly when it can start. Which reasons `blocked_by` then shows, if any, is only tested, and so is that it names the oldest alert.

**Where the last three lists stop.** They're proved of the functions that make a change or build an answer. It's only tested that each route hands them the right request, and sends their answer as JSON. A request may still fail because the store is full or it runs out of time, and a panic is only ruled out for a start.

**These are only tested:**
- Finding whose token it is, and which number stands for which role.
- Finding, at each release, withdrawal, nut-free declaration or saving of a recipe, whether the staff file is sound and lists that person. So it's only tested that a broken file or a dismissal stops them within five seconds, even if they were already waiting. slow/backlog.stet tries that behind 300 requests, and is run by hand.
- That ingredients, recipes, freezers and plans are accepted, and saved as they were sent. That includes the order of a queue after a run is added or canceled, or it's reshuffled.
- That a reason with no letter or digit is refused, and so is a release with a query or a body that it doesn't take.
- The rest of what replies show, including most replies to a write, `wash_before`, the order of `alerts`, and an alert's own fields, such as `run_count`.
- That with 20,000 batches on a freezer and up to two alerts, raising an alert, releasing through a batch and reading the freezer or a page of batches each take under two seconds. slow/year.stet checks that, and is run by hand.
- That people acting at once get the right answers, and that what was acknowledged outlasts crashes, power cuts and disk faults. That doesn't cover a data file that's cut short after a crash, which loses the latest changes and can make a freezer look clean.

Nothing can check that a declaration is true, or that a signed washdown was really done.
