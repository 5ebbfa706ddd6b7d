# Mix Batch Allergen Gate

An ice cream plant runs one flavor after another through each freezer, and traces of nuts from one run can end up in the next. This HTTP service keeps those traces out of nut-free ice cream.

Planners queue the runs, and operators start and finish them. After a run with nuts, no nut-free run can start on that freezer until a cleaner has signed for a *washdown*, which is a full cleaning. Each finished run makes a *batch*, and only a quality lead can release it for shipping. If an ingredient turns out to have had nuts, a lead raises an *alert*, and the service traces and holds the batches that it reached.

## Running a shift
Paste this into bash, at the top of the project. It needs `curl` and `openssl`.

```sh
# Build the server, give four people a role and a token, and wait until it's ready.
stet build
PLANNER=$(openssl rand -hex 16) OPERATOR=$(openssl rand -hex 16)
CLEANER=$(openssl rand -hex 16) LEAD=$(openssl rand -hex 16)
(umask 077; printf '%s\n' "pam 1 $PLANNER" "otto 2 $OPERATOR" "cleo 3 $CLEANER" "quinn 4 $LEAD" > staff.txt)
tmp/main > server.log 2>&1 &
server=$!
curl -s -o /dev/null --retry 30 --retry-delay 1 --retry-connrefused 127.0.0.1:8080/healthz

call() { curl -s -X "$2" "127.0.0.1:8080$3" -H "Authorization: Bearer $1" ${4:+--json "$4"}; echo; }
id_of() { cut -d'"' -f4; }

# The lead says which ingredients have nuts. The planner queues praline, and then vanilla.
call $LEAD PUT /ingredients/milk '{"contains_nuts": false}'
call $LEAD PUT /ingredients/pecan '{"contains_nuts": true}'
call $PLANNER PUT /recipes/praline '{"ingredients": ["milk", "pecan"]}'
call $PLANNER PUT /recipes/vanilla '{"ingredients": ["milk"]}'
call $PLANNER POST /freezers '{"name": "north"}'
praline=$(call $PLANNER POST /freezers/north/runs '{"recipe": "praline"}' | id_of)
vanilla=$(call $PLANNER POST /freezers/north/runs '{"recipe": "vanilla"}' | id_of)

# The operator makes the praline. The vanilla is then refused, with needs_washdown.
call $OPERATOR POST /runs/$praline/start
call $OPERATOR POST /runs/$praline/finish
call $OPERATOR POST /runs/$vanilla/start

# Once the cleaner has signed a washdown, the vanilla can be made.
washdown=$(call $CLEANER POST /freezers/north/washdowns | id_of)
call $CLEANER POST /washdowns/$washdown/sign
call $OPERATOR POST /runs/$vanilla/start
call $OPERATOR POST /runs/$vanilla/finish

# The lead releases both batches, and the shift is over.
call $LEAD POST /batches/$vanilla/release-through
kill $server
```

## What's proved, and what's only tested
These words have exact meanings:
- An alert *stands* until it's withdrawn. It *covers* the runs that had already started with its ingredient, and are recorded as nut-free.
- A freezer is *clean* if each run on it that had nuts, or that a standing alert covers, was followed by a washdown that's signed and not void.
- A nut-free run or batch is *exposed* if, as the record stands now, its freezer wasn't clean when it started.
- A batch is *held* if it's exposed, or a standing alert covers it.

**It's proved that no route can break these rules.** Each change is also checked against the rules in src/rules/ before it's saved.
- A nut-free run only starts on a clean freezer, and a freezer does one thing at a time.
- A batch is never released while a standing alert covers it, or once it's rejected. An exposed batch is only released with a reason.
- A run's ingredients are recorded as they stand when it starts. It starts with nuts exactly if it was planned with them, where that was recorded.
- A run that a standing alert blocks never starts, and no edit lifts that block.
- An alert records just the runs that it covers, and declares that its ingredient has nuts.
- Each queued run is in its own freezer's queue once, and only starts from the front. Every finished run has a batch, and no other run does.
- Each change is made by a role that the table of routes allows, and any `by` is that person's name. Every route but `/healthz` needs a token.
- The records of runs, washdowns, releases, rejections and alerts are only added to.

**It's proved that work isn't refused without cause.** An operator can start the first run on an idle freezer unless a rule above forbids it. A run can always be ended, and an idle freezer can always be washed clean. A lead can release any waiting batch that those rules allow, with a reason exactly if it's exposed. A washdown can be voided, a batch rejected, and an alert raised or withdrawn. The exception is the staff file: the code that releases a batch, withdraws an alert or saves a recipe is proved to run only for someone whom that file was found to list.

**It's proved that these answers agree with the record.**
- Releasing through a batch releases just those up to there that are waiting and aren't held, or the first 200. Its `released` and `more` are right.
- A batch or a started run shows the right `contains_nuts`, `exposed_to` and `alerts`. A batch shows the right `recipe`, `freezer`, `status`, `released` and `rejected`.
- The filters of `GET /batches` keep just the batches that match.
- A freezer shows the right `running`, `washing` and `needs_washdown`.

**These are only tested.**
- Tokens and role numbers are matched to the right people, and the staff file is read correctly. A nut-free declaration goes by that file too, and an edit to it takes effect within five seconds.
- Each route hands its request to the proved code, and sends back the answer. What's sent is saved as it was sent, and bad input is refused.
- The rest of each reply is right, including `blocked_by`, `wash_before`, `run_count` and the order of `alerts`. So is the cutting of lists into pages, which a complete recall depends on.
- People who act at once get the right answers, and what was acknowledged outlasts crashes, power cuts and disk faults.
- With 20,000 batches and up to two alerts, it takes under two seconds to raise an alert, release through a batch, or read a freezer or a page of batches. The scripts in slow/ test that, and a dismissal behind 300 waiting requests. They're run by hand.

The proofs trust the server's libraries. They start from an empty store, so they don't vouch for data that an earlier release saved. A request can still fail if the store is full or it runs out of time, and a panic is only ruled out for a start on an undamaged store. Nothing can check that a declaration is true, or that a signed washdown was really done.

## Routes
| Route | Who | Body, or what it does |
|-|-|-|
| `PUT /ingredients/:name` | quality lead | `{"contains_nuts"}` |
| `PUT /recipes/:name` | planner, quality lead | `{"ingredients": [names]}` |
| `POST /freezers` | planner | `{"name"}` |
| `POST /freezers/:name/runs` | planner | `{"recipe"}`. Adds a run to the end of the queue |
| `PUT /freezers/:name/queue` | planner | `{"runs": [ids]}`, with each queued run once |
| `POST /runs/:id/cancel` | planner | Takes a run out of its queue |
| `POST /runs/:id/start` | operator | Starts the first run in a queue |
| `POST /runs/:id/finish` | operator | Makes a batch, which has the run's id |
| `POST /runs/:id/abandon` | operator | `{"reason"}`. Makes no batch |
| `POST /freezers/:name/washdowns` | cleaner | Begins a washdown on an idle freezer |
| `POST /washdowns/:id/sign` | cleaner | Signs that it's done |
| `POST /washdowns/:id/void` | cleaner, quality lead | `{"reason"}` |
| `POST /batches/:id/release` | quality lead | Releases a batch for shipping |
| `POST /batches/:id/release-anyway` | quality lead | `{"reason"}`. Only for an exposed batch |
| `POST /batches/:id/release-through` | quality lead | Releases its freezer's batches, up to this one |
| `POST /batches/:id/reject` | quality lead | `{"reason"}`. Scraps or recalls a batch |
| `POST /alerts` | quality lead | `{"ingredient", "reason"}` and an optional `since` |
| `POST /alerts/:id/withdraw` | quality lead | `{"reason"}`. For a false alarm |

Anyone with a token can `GET` these:
- `/recipes/:name`, `/freezers/:name`, `/runs/:id`, `/washdowns/:id`, `/batches/:id` and `/alerts/:id` each show one thing.
- `/ingredients`, `/recipes` and `/freezers` are listed by name.
- `/freezers/:name/runs`, `/freezers/:name/washdowns`, `/alerts` and `/batches` are listed with the last planned, begun or raised first. The last takes `?exposed=true` or `false`, `?alert=ID`, and `?status=awaiting_release`, `released`, `rejected` or `recalled`.

A list is `{"items", "next"}`, and takes `?limit=` (up to 200) and `?from=`, which is the previous page's `next`. An error is `{"error", "message"}`. Each action is recorded as `{"by", "at", "step"}`, where `step` gives the true order even if the clock was changed. A `reason` needs a letter or a digit. To retry a write safely for up to a day, send an `Idempotency-Key` header.

## When a run is blocked
A queued run and a refused start both have `blocked_by`, which lists what's in the way, in this order. Each entry has a sentence, and all but the first have the id of an `alert`, a `run` or a `washdown`.

| Code | What it means |
|-|-|
| `nuts_changed` | An edit has added or removed its nuts since it was planned. Cancel it and plan it again. |
| `planned_before_alert` | It was planned nut-free before an alert, and its recipe had that ingredient then or at the alert. Cancel it and plan it again. |
| `run_in_progress` | Another run has to end first. |
| `washdown_unsigned` | A washdown has to be signed or voided first. |
| `needs_washdown` | The freezer isn't clean. An abandoned run counts, and a canceled one doesn't. |
| `not_next` | Another run is first in the queue. |

In a freezer's queue, `wash_before` marks each place where the present order will take a washdown. Only the moments of planning and starting are compared, so `nuts_changed` lifts if an edit is undone, and nothing notices a mix that was made in between.

## Releasing a shift's batches
`release-through` releases the waiting batches that finished on the named batch's freezer, up to and including that one, which may have any status. One request releases at most 200, in the order that they finished. The reply is `{"released": [ids], "more"}`, and `more` says whether sending it again would release others.

**It passes over a held batch without mentioning it,** so ship only what `released` lists. The rest are in `GET /batches?status=awaiting_release`. A release can't be undone, so it gets 400 if it's sent with a query, or a body that it doesn't take.

## When something went wrong
**If a washdown was signed by mistake, void it.** It stays on record and stops counting. A nut-free batch that relied on it is now exposed, and its `exposed_to` names the last run whose nuts may have reached it. A lead who has shown that it's safe, as by a lab test, can use `release-anyway`. `GET /batches?exposed=true&status=released` lists those that have already been released.

**If an ingredient had nuts after all, raise an alert.** Correcting the ingredient holds no batch. An alert declares that it has nuts, and covers its runs on every freezer, even those that are going or were abandoned. `run_count` says how many. With `since`, it only covers runs that started at that time or later. That trusts the server's clock, so leave it out if in doubt. While the alert stands:
- A covered run and its batch show it in `alerts`, and both `release` and `release-anyway` get 409 `undeclared_nuts`.
- A covered run counts as a run with nuts, so the nut-free runs that followed it unwashed are exposed.
- `GET /batches?alert=ID` is the recall list, with each batch that it covers or exposes.

**If a batch is scrapped or recalled, reject it.** A waiting one becomes `rejected`, and a released one becomes `recalled`. That's final.

**If an alert was a false alarm, withdraw it.** It stays on record and stops counting. Rejections stay, and so does the declaration, so declare the ingredient nut-free again if it is.

## Looking after the server
The settings are `STAFF_FILE` (staff.txt), `DATA` (the folder data), `HOST` (127.0.0.1), `PORT` (8080) and `HOSTS` (the names that it answers to).

### Staff
Each line of the staff file has a name, a role and a token, or `sha256:` and the token's hash in hex. The roles are 1 planner, 2 operator, 3 cleaner and 4 quality lead, and any other number can only read. Someone with two roles gets two lines, with different tokens. The record shows people by name, so don't give a name to a second person.

The server reloads the list a second or two after an edit. **If the file has a bad line, lists nobody or is missing, the previous tokens go on working,** so after you remove someone, look in the log for `reload: done`. A replaced token works until that reload, even just after a broken file is mended. To remove everyone, leave just a comment in the file and send SIGHUP.

Releases, withdrawals, nut-free declarations and recipes also check the name and role against the file itself. While it's broken, they get 503 `staff_file_broken`, and the log says what's wrong. One that isn't done within three seconds changes nothing and gets 503 `waited_too_long`, so send it again. A dismissal therefore stops them within five seconds, so long as the disk saves a change within two.

### Backups and upgrades
- Once there's data, set `DATA_THERE=1`, so that a lost folder stops the server instead of making every freezer look clean.
- **Wash every freezer after restoring data,** since a journal that was cut short opens as if it were whole.
- **Take a backup before an upgrade,** since an earlier release refuses upgraded data.
- Plan the queued runs again after an upgrade. Earlier releases recorded less about plans and recipes, so an edit or an alert may not block those runs.

### Speed with many alerts
A change gets about a second, and past that it gets 422 `over_cpu` and does nothing. Passing over 20,000 held batches took `release-through` 0.7 s with 300 standing alerts that each covered few runs. When each covered all 20,000, it took 0.55 s with 50 alerts, and got `over_cpu` with 100. Reading or reshuffling a queue of 500 runs with 100 ingredients took 0.1 s with 30 alerts raised since their planning, and 0.7 s with 300.
