# Reviews

## 2027-01-06, at d64cfc6
All of this was tried on the built server. It found one small bug, and nothing wrong in the gate, the recall list or which batches a release-through takes.

### What was tried
- 40 random histories of 900 steps on two freezers, with 85 kills, against a model written for this review. They had edits, reshuffles, voidings, alerts, withdrawals, rejections, all three releases, wrong roles, strangers and paged lists with mixed filters. Every answer agreed.
- Releasing through 199, 200 and 201 batches, 12 requests at once on 1,001, a race with an alert, a kill partway, and a repeated or reused `Idempotency-Key`.
- Odd names, reasons, `since` times, JSON and queries.
- A staff file with CRLF, a BOM, duplicates, two roles for one name or a bad encoding, and one that was cut short, linked or replaced during a slow request.
- Data files that were cut short, altered, missing or replaced while in use, a second server on them, and memory at its limit. A full disk, a changed clock and an older version's data weren't tried.
- 20,000 batches and a full queue, of a recipe with 100 ingredients that have 64-letter names. With up to 30 alerts, each request that was timed took under 0.5 s.

### Bugs
**1. A reason that shows as blank releases an exposed batch (minor).**
- Input: make praline, sign a washdown, make vanilla, and void the washdown. As a lead, send the vanilla's `release-anyway` with `{"reason": "\u2800"}`. That's the blank Braille cell, which people paste to get past a required field.
- Right answer: 400, with the batch still held, as for `"\u200b"`. NOTES.md says that invisible characters count as blank, and rule 5 needs a record of why the batch is safe.
- What it did: 200, and the batch is `released` with a reason that has nothing to see. U+1D159 does the same, and `POST /alerts` takes both too.

### Gaps for the owner to decide
Each was seen. None is counted as a bug, since README.md or NOTES.md allows it, or it's the store's way of starting.

1. **A replaced token can release just as the staff file is mended.** Give a lead a new token, as after a leak, and add a bad line in the same edit. Six seconds later, take the bad line out. The old token worked for another 0.9 s, in which it withdrew an alert and released the batch that the alert had held, in that lead's name. Someone who keeps retrying would hit that moment. Should these go by the token, as well as the name and role?
2. **While the staff file is broken, a dismissed lead can still declare nuts away.** Six seconds after being removed, one declared pecan nut-free, and rejected a batch, which is final. Praline then ran as nut-free, and vanilla followed it with no washdown. Once the file was mended, another lead's release-through released both. Should declaring something nut-free go by the staff file, as a withdrawal now does?
3. **At the memory limit, an alert can be refused while releases and starts go on.** With `STET_MEMORY=64M` and about 4,300 large batches, an alert on cookie got 507. Straight after, the dough batch was released, and vanilla started on its unwashed freezer. On a second try, the alert got 507, and then 201 five seconds later. Should an alert have a reserve, as a voiding does?
4. **Release-through doesn't mention held batches.** With exposed batches still waiting before the named one, it got 200 and `more: false`. This is NOTES.md's open question.
5. **Correcting an ingredient holds nothing, and gives no hint to raise an alert.** Make dough, and declare that cookie has nuts. The freezer still looks clean, and release-through releases the dough as nut-free. An earlier ticket settled that, but a lead no longer has to look at each batch to release it.
6. **Two limits of timing can miss nuts.** An alert whose `since` falls during a run doesn't cover that run. And a queued vanilla that showed pecan for a while starts as nut-free once the recipe is put back. Earlier tickets asked for both.
7. **A journal that's cut short after a kill opens as if it were whole.** Make 20 vanillas and a praline, kill the server, and cut the journal to half of its contents, as a bad copy might. Even with `DATA_THERE=1`, it started with 8 batches and a clean freezer. The log only mentioned 177 torn bytes. After a clean stop, it refuses the same damage. README.md says nothing of backups, or of washing the freezers after a restore.
8. **With the largest recipes, release-through runs out of time sooner than README.md's figure of 300 alerts suggests.** With about 20,000 held batches, it took 0.7 s at 50 standing alerts, and got 422 `over_cpu` at 75.
