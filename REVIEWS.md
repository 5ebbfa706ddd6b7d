# Reviews

## 2027-01-06, at d64cfc6
All of this was tried on the built server. It found one small bug, and nothing wrong in the gate, the recall list or which batches a release-through takes.

### What was tried
- 40 random histories of 900 steps on two freezers, with 85 kills, against a model written for this review. They had edits, reshuffles, voidings, alerts, withdrawals, rejections, all three releases, wrong roles, strangers and paged lists with mixed filters. Every answer agreed.
- Releasing through 199, 200 and 201 batches, 12 requests at once on 1,001, a race with an alert, a kill partway, and a repeated or reused `Idempotency-Key`.
- Odd names, reasons, `since` times, JSON and queries.
- A staff file with CRLF, a BOM, duplicates, two roles for one name or a bad encoding, and one that was cut short, linked or replaced during a slow request.
- Data files that were cut short, altered, missing or replaced while in use, a second server on them, and memory at its limit. A full disk, a changed clock and an older version's data weren't tried.
- 20,000 batches and a full queue, of a recipe with 100 ingredients that have 64-letter names. With up to 30 alerts, each request that was timed took under 0.5 s.

### Bugs
**1. A reason that shows as blank releases an exposed batch (minor).**
- Input: make praline, sign a washdown, make vanilla, and void the washdown. As a lead, send the vanilla's `release-anyway` with `{"reason": "\u2800"}`. That's the blank Braille cell, which people paste to get past a required field.
- Right answer: 400, with the batch still held, as for `"\u200b"`. NOTES.md says that invisible characters count as blank, and rule 5 needs a record of why the batch is safe.
- What it did: 200, and the batch is `released` with a reason that has nothing to see. U+1D159 does the same, and `POST /alerts` takes both too.

### Gaps for the owner to decide
Each was seen. None is counted as a bug, since README.md or NOTES.md allows it, or it's the store's way of starting.

1. **A replaced token can release just as the staff file is mended.** Give a lead a new token, as after a leak, and add a bad line in the same edit. Six seconds later, take the bad line out. The old token worked for another 0.9 s, in which it withdrew an alert and released the batch that the alert had held, in that lead's name. Someone who keeps retrying would hit that moment. Should these go by the token, as well as the name and role?
2. **While the staff file is broken, a dismissed lead can still declare nuts away.** Six seconds after being removed, one declared pecan nut-free, and rejected a batch, which is final. Praline then ran as nut-free, and vanilla followed it with no washdown. Once the file was mended, another lead's release-through released both. Should declaring something nut-free go by the staff file, as a withdrawal now does?
3. **At the memory limit, an alert can be refused while releases and starts go on.** With `STET_MEMORY=64M` and about 4,300 large batches, an alert on cookie got 507. Straight after, the dough batch was released, and vanilla started on its unwashed freezer. On a second try, the alert got 507, and then 201 five seconds later. Should an alert have a reserve, as a voiding does?
4. **Release-through doesn't mention held batches.** With exposed batches still waiting before the named one, it got 200 and `more: false`. This is NOTES.md's open question.
5. **Correcting an ingredient holds nothing, and gives no hint to raise an alert.** Make dough, and declare that cookie has nuts. The freezer still looks clean, and release-through releases the dough as nut-free. An earlier ticket settled that, but a lead no longer has to look at each batch to release it.
6. **Two limits of timing can miss nuts.** An alert whose `since` falls during a run doesn't cover that run. And a queued vanilla that showed pecan for a while starts as nut-free once the recipe is put back. Earlier tickets asked for both.
7. **A journal that's cut short after a kill opens as if it were whole.** Make 20 vanillas and a praline, kill the server, and cut the journal to half of its contents, as a bad copy might. Even with `DATA_THERE=1`, it started with 8 batches and a clean freezer. The log only mentioned 177 torn bytes. After a clean stop, it refuses the same damage. README.md says nothing of backups, or of washing the freezers after a restore.
8. **With the largest recipes, release-through runs out of time sooner than README.md's figure of 300 alerts suggests.** With about 20,000 held batches, it took 0.7 s at 50 standing alerts, and got 422 `over_cpu` at 75.

## 2027-01-06, at 64ab154
A second review of the same code, which looked where the first didn't. It found one bug, in how soon a dismissal or a broken staff file takes hold.

### What was tried
This was on the built server, unless it says otherwise.
- Data from both earlier sets of stored types (311412f and d59c1ff), after a clean stop and after a kill, with a run going and a washdown open. It read the same, and alerts, recall lists, release-through and an old `Idempotency-Key` all worked on it. The older builds refuse data that has an alert, and leave it whole.
- A disk that takes no more, by a limit on file size and in a scene. Each write got 507 and saved nothing, and nothing acknowledged was lost. Both ways also shut out a voiding's reserve, so that's still untried on disk. At the memory limit, it took reasons of 1,000 bytes and refused one of 4,000, as NOTES.md says.
- In a scene, a clock that was 400 days fast, and then 400 days slow after a kill. Alerts, recall lists and release-through stayed right and in order.
- 300,000 batches of 12 ingredients on ten freezers, which is 15 years of work. An alert that covered them all took 0.8 s of the second or so that a change gets, and starting up took 1.6 s.
- 20,000 batches with up to 300 alerts, standing or withdrawn, with 12 readers at once or a backlog of writes. Paged to its end, a recall list had each of the 20,000 once.
- One `Idempotency-Key` from several people, cursors from another filter, wrong methods, odd paths, unknown fields, and `since` from the years 0 to 9999.
- A staff file with 5,000 people, hashes or comments, one edited without changing its size or time, and a named pipe, for which a release waits 30 s for its 503.
- A declaration and a withdrawal whose bodies trickled in for 8 or 25 s, while their lead was dismissed or given a new token. Each was refused.
- Rejecting each page of a recall list before reading the next, with a restart between pages. No batch was missed.

### Bugs
**1. A dismissed lead's waiting requests still withdraw an alert and release a batch, well after the five seconds.** They also do it while the staff file is broken.
- Input: on north, make dough and then 19,999 vanillas, as in slow/year.stet, and raise an alert on cookie. As the lead quinn, send 300 `release-through`s of the last batch at once, each on its own connection. They release nothing, since every batch is held. After 1.5 s, send quinn's withdrawal of the alert, and half a second later, quinn's `release` of the dough. Half a second after that, take quinn off the staff file. Or leave quinn on it, and add the line `newcomer 2`.
- Right answer: 401 for both, or 503 `staff_file_broken` for the bad line, with the alert standing and the dough held. Rule 15 gives a dismissal five seconds, and rule 16 and TICKET.md say that no alert is withdrawn while the file is broken. NOTES.md says that a release or a withdrawal goes by the file "as it is at that moment".
- What it did: six seconds after the dismissal, the log had `reload: done`, a new request from quinn got 401, the alert stood and the dough was waiting. So an owner who checked would think that it was safe. Then both requests got 200, and the dough was `released` as nut-free, with both stamps in quinn's name and 14 to 16 s after the edit. With the bad line, it was 13 to 15 s. It happened in all four tries, and with 400 requests and two alerts on milk, a release came 26 s after the dismissal. Two more tries on a fresh build took 19 to 21 s. In the one with the bad line, the single `release` got 409, but the dough was released in quinn's name all the same, with only the release-throughs left to have done it.
- How likely: it took a backlog of that lead's own requests, sent before the edit, as from a script that retries or from someone who expects to be dismissed. Another lead's backlog didn't delay them.

### Gaps for the owner to decide
Each was seen. None is counted as a bug, since a ticket, README.md or NOTES.md allows it.

1. **A run that was planned before an alert can ship as nut-free while the alert stands.** Queue dough and vanilla, and raise an alert on cookie, which blocks the dough with `nuts_changed`. Declare cookie nut-free again, as when a good lot arrives. The block lifted, both ran with no washdown, release-through released both, and the recall list was empty. An earlier ticket says that the mix is made hours before the start, so it may be from the bad lot. Should such a run stay blocked until it's planned again?
2. **Release-through ignores a body, though a release can't be undone.** With `{"except": [ID]}` and `?dry_run=true`, it got 200 and released that batch with the rest. A plain `release` likewise drops a `reason` without a word. Routes that take a body refuse an unknown field with 400. Should these refuse a body?
3. **README.md's 0.7 s for 300 alerts only holds if each covers few runs.** This adds to the first review's gap 8, since it needs no large recipe. With 20,000 batches of one or two ingredients, and alerts on milk, which cover them all, release-through took 1.0 s at 100 alerts and got 422 `over_cpu` at 150, or at 100 on a second try. With 12 ingredients, ten freezers and the longest reasons, a page of `?exposed=false` took 2.6 s at 100 such alerts and 18 s at 300, when 12 readers at once all got 504. Other writes went on.
4. **A run that the first version queued isn't blocked by an alert.** Such a dough was planned nut-free, started with nuts after an alert on cookie, and was released by release-through. Its record says that it has nuts, but its packaging wouldn't. Rule 14 exempts it, so it only matters if such runs are still queued. Planning them again would close it.
