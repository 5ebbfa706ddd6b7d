# Notes

## Open questions about the spec
None.

## What must always hold
1. Once a run with nuts has started on a freezer, no nut-free run starts there until a washdown that began after it ended has been signed, however the queue is reshuffled. An abandoned run counts, and a voided washdown doesn't.
2. Whether a run contains nuts is worked out from its ingredients when it starts, and no later edit changes that, in either direction.
3. A freezer does one thing at a time: one run, or one washdown. It's shown as busy exactly while one is in progress.
4. Only a quality lead releases a batch, and the record always shows who did.
5. If a washdown is voided, a nut-free batch that relied on it isn't released unless a quality lead records why it's safe.
6. What has been recorded about a run, a washdown, a release, a rejection or an alert is never rewritten or lost.
7. Each queued run is in its own freezer's queue exactly once, and nothing else is in a queue. Only a planner changes the order, and a run only starts from the front.
8. Each change is made by a role that README.md's table of routes allows.
9. Every finished run has a batch, and no other run does.
10. A run or a batch is shown as exposed exactly when it is, whether to a run with nuts or to one that a standing alert covers, and the list for a recall has just the batches that were asked for.
11. An operator can start the first run in the queue of an idle freezer, if the freezer is clean (by rules 1 and 18) or the run has nuts, unless rule 14 or 24 forbids it.
12. A freezer can always be made idle and clean, by ending its run and signing a washdown.
13. Nothing but `/healthz` answers without a token.
14. A run starts with nuts only if it was planned with nuts, and starts nut-free only if it was planned nut-free. A run that was queued before plans recorded this is exempt.
15. Five seconds after an edit takes someone off the staff file, they can't release a batch, withdraw an alert, declare anything nut-free or save a recipe, whatever else that edit did, and however early they sent the request.
16. Nobody does any of those while the staff file has a bad line, is missing or lists nobody. A request that was sent before it broke has the same five seconds. Everything else goes on under the last good list.
17. A batch is never released while a standing alert covers it, or once it has been rejected.
18. After a run that a standing alert covers, no nut-free run starts on that freezer without a signed washdown between them.
19. A standing alert's recall list misses no batch that it covers or exposes, and has no others.
20. An alert covers each run that started before it was raised, and at or after any `since`, and is recorded as nut-free with that ingredient. No later edit changes which those are.
21. Releasing through a batch never releases one that finished after it, or one from another freezer.
22. Its reply lists exactly the batches that the request released. A held batch is passed over, and the reply doesn't name it.
23. A refused request changes nothing.
24. A standing alert blocks each queued run that was planned nut-free before it, if its recipe had that ingredient when it was planned or when the alert was raised. Such a run never starts while that alert stands, whatever is edited, and whatever the alert's `since`. What older data doesn't record blocks nothing.

## Other rules
- Editing an ingredient doesn't reach back to runs that have started. If it turns out to have had nuts all along, that takes an alert.
- A washdown is begun in the service and then signed, with no typed-in times.
- All nuts are alike. One nut may follow another with no washdown, and a batch that was released with a reason needs no second one.
- A new freezer is clean.
- A name is 1 to 64 lower-case letters, digits or hyphens. A recipe has 1 to 100 ingredients, a queue has at most 500 runs, and a reason has at most 1,000 characters.
- A new reason needs a letter or a decimal digit, in any script. A letter that's drawn as a blank, such as U+3164 or U+13441, doesn't count. A reason that was saved without one still reads.
- An ingredient has to be declared before a recipe can use it.
- Ingredients, recipes and freezers can't be renamed or removed. Only the last edit to an ingredient is kept, apart from the copy in each run. Every version of a recipe is kept, so each saving adds data, but only the last is shown.
- Work can change hands: any operator may end a run, and any cleaner may sign or void a washdown that another began.
- A washdown that's given up is voided, which frees its freezer. Voiding can't be undone.
- A freezer's `needs_washdown` is true from the moment that a run with nuts starts. A queued run's `blocked_by` only asks for that washdown once the nut run has ended. The same goes for a run that an alert covers.
- Voiding a washdown doesn't stop a run that's going, or take back a release. A later washdown doesn't clear a batch that's exposed.
- When the server's memory or disk is full, a write that adds data gets 507, even one that ends a run. A voiding may use a small reserve, which in memory has room for a reason of about 1,000 bytes. If it gets 507, send it again with a shorter one, since the washdown counts until then. An alert or a rejection has no such reserve.
- A release, a withdrawal, a nut-free declaration or a recipe goes by the staff file as it is when the request arrives, by name and role. So someone who has just been removed or given another role gets 401 in the second or two before the new list is loaded. A file that can't be read again, such as a pipe, counts as broken.
- `waited_too_long` has a `Retry-After` of one second, and can take the place of a 403, a 404 or a 409. It's only sent once the request gets its turn.
- While the staff file is broken, a lead gets `staff_file_broken` even for a batch or an alert that's unknown, or if there's nothing left to release or withdraw. So does a declaration or a recipe that changes nothing, or has a bad name in its path or an unknown ingredient. A role that may not use the route still gets 403. A repeat of a request that succeeded, with its `Idempotency-Key`, still gets the first reply.
- A withdrawn alert keeps its `run_count`. An alert can't be edited or reinstated, so raise another.
- An alert's `since` can be any RFC 3339 time up to the server's own, and is shown in UTC.
- A run that an alert blocks keeps its place in the queue, isn't in `run_count`, and makes no difference to `wash_before`.
- If several standing alerts cover a run, the `needs_washdown` sentence names each of their ingredients once.
- A release's 400 for a body or a query comes before any 403, or any refusal by the staff file. A body of only spaces is refused, `{}` is taken whatever its content type, and a bare `?` has no parameter.
- A release's 409s come in this order: `already_rejected`, `already_released`, `undeclared_nuts`, and then `exposed_to_nuts` or `not_exposed`.
- A batch that's rejected or recalled still shows its `alerts` and `exposed_to`, and stays on a recall list. `?status=released` leaves out those that are recalled.
- In releasing through a batch, a held one doesn't count toward the 200, or make `more` true. To get the rest, send a new `Idempotency-Key` or none, since a repeat gets the first reply.
