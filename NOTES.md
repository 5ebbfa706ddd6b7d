# Notes

## What must always hold
**Nuts and washdowns**

1. Once a run that has nuts, or that a standing alert covers, has started on a freezer, no nut-free run starts there until a washdown that began after it ended has been signed, however the queue is reshuffled. An abandoned run counts, and a voided washdown doesn't.
2. Whether a run contains nuts is worked out from its ingredients when it starts, and no later edit changes that, in either direction.
3. A freezer does one thing at a time, which is one run or one washdown, and is shown as busy exactly while one is in progress. It can always be made idle and clean, by ending its run and signing a washdown.

**Queues and starts**

4. Each queued run is in its own freezer's queue exactly once, and nothing else is in a queue. Only a planner changes the order, and a run only starts from the front.
5. A run starts with nuts exactly if it was planned with nuts. A run that was queued before plans recorded this is exempt.
6. A standing alert blocks each queued run that was planned nut-free before it, if its recipe had that ingredient when it was planned or when the alert was raised. Such a run never starts while that alert stands, whatever is edited, and whatever the alert's `since`. What older data doesn't record blocks nothing.
7. An operator can start the first run in the queue of an idle freezer, unless rule 1, 5 or 6 forbids it.

**Batches and alerts**

8. Every finished run has a batch, and no other run does.
9. Only a quality lead releases a batch, and the record always shows who did.
10. A batch is never released while a standing alert covers it, or once it has been rejected. One that's exposed, as when a washdown that it relied on is voided, isn't released unless a quality lead records why it's safe.
11. Releasing through a batch passes over those that are held, and never releases one that finished after it or on another freezer. Its reply names exactly the batches that it released.
12. An alert covers each run that started before it was raised, and at or after any `since`, and is recorded as nut-free with that ingredient. No later edit changes which those are.
13. A run or a batch is shown as exposed exactly when it is, whether to a run with nuts or to one that a standing alert covers. A list for a recall has just the batches that were asked for, so a standing alert's has each that it covers or exposes, and no others.

**People and records**

14. Nothing but `/healthz` answers without a token, and each change is made by a role that README.md's table of routes allows.
15. Only someone whom a sound staff file lists can release a batch, withdraw an alert, declare anything nut-free or save a recipe. A file isn't sound if it has a bad line, is missing or lists nobody. An edit that removes someone or breaks the file stops those four within five seconds, whatever else it did, and however early the request was sent. Everything else goes on under the last good list.
16. What has been recorded about a run, a washdown, a release, a rejection or an alert is never rewritten or lost.
17. A refused request changes nothing.

## Other rules
**Requests**
- An unknown query parameter is ignored, except in a release. So is an empty `status`, `exposed` or `alert`.
- A repeat of a write with its `Idempotency-Key` gets the first reply, or 409 `already_done` if that was too large to keep, as a long queue can be.

**Names, recipes and reasons**
- A name is 1 to 64 lower-case letters, digits or hyphens. A recipe has 1 to 100 ingredients, a queue has at most 500 runs, a reason has at most 1,000 characters, and a page has 50 items unless `limit` is given.
- An ingredient has to be declared before a recipe can use it.
- Ingredients, recipes and freezers can't be renamed or removed. Only the last edit to an ingredient is kept, apart from the copy in each run. Every version of a recipe is kept, so each saving adds data, but only the last is shown.
- A reason's letter or decimal digit can be in any script, but a letter that's drawn as a blank, such as U+3164 or U+13441, doesn't count.

**Runs and washdowns**
- A new freezer is clean.
- All nuts are alike. One nut may follow another with no washdown, and a batch that was released with a reason needs no second one.
- A queued run's `contains_nuts`, `ingredients` and `wash_before` follow its recipe as it stands. A started run's stay as recorded, even if an alert covers it, to match the packaging.
- Work can change hands: any operator may end a run, and any cleaner may sign or void a washdown that another began.
- A washdown takes no typed-in times. One that's given up is voided, which frees its freezer.
- Voiding can't be undone, and doesn't stop a run that's going or take back a release. A later washdown doesn't clear a batch that's exposed.
- A freezer's `needs_washdown` is true from the moment that a run with nuts starts. A queued run's `blocked_by` only asks for that washdown once the nut run has ended. The same goes for a run that an alert covers.

**Alerts and releases**
- An alert's `since` can be any RFC 3339 time up to the server's own, and is shown in UTC.
- An alert can't be edited or reinstated, so raise another. One that's withdrawn shows `withdrawn` and `withdrawal_reason`, keeps its `run_count`, and has an empty recall list.
- An alert stops no run that's going, and takes back no release. A rejection doesn't make a freezer clean.
- `alerts` has the oldest first, and is absent if there are none. Of several alerts that block a run, `planned_before_alert` names the oldest. If several cover a run, the `needs_washdown` sentence names each of their ingredients once.
- A release's 400 for a body or a query comes before any 403, or any refusal by the staff file. `release` and `release-through` take an empty body, or `{}` with any content type, but not one of only spaces. A bare `?` has no parameter.
- A release's 409s come in this order: `already_rejected`, `already_released`, `undeclared_nuts`, and then `exposed_to_nuts` or `not_exposed`.
- A batch that's rejected or recalled shows `rejected` and `rejection_reason` beside any `released`, `alerts` and `exposed_to`, and stays on a recall list. A second rejection gets `already_rejected`. `?status=released` leaves out those that are recalled.
- Releasing through a batch gives them all one `released` stamp and no `reason`. A held one doesn't count toward the 200, or make `more` true. To get the rest, send a new `Idempotency-Key` or none, since a repeat gets the first reply.

**The requests in rule 15**
- Each goes by the staff file as it is when the request arrives, by name and role. So someone who has just been removed or given another role gets 401 in the second or two before the new list is loaded. A file that can't be read again, such as a pipe, counts as broken.
- `staff_file_broken` comes after a role's 403, and before anything else is looked at, such as an unknown id or ingredient, a bad name in the path, or there being nothing to change. A repeat of a request that succeeded, with its `Idempotency-Key`, gets the first reply even then.
- `waited_too_long` has a `Retry-After` of one second, and can take the place of a 403, a 404 or a 409. It's only sent once the request gets its turn.

**Older data**
- A run that was queued before plans recorded their nuts starts as its recipe stands, and no alert blocks it.
- Earlier releases kept just the last version of a recipe. If they saved it after a run was planned, rule 6 goes only by the moment of the alert, and if that was after the alert too, by neither.

**A full server**
- When the server's memory or disk is full, a write that adds data gets 507, even one that ends a run. A voiding may use a small reserve, which in memory has room for a reason of about 1,000 bytes. If it gets 507, send it again with a shorter one, since the washdown counts until then. An alert or a rejection has no such reserve.
