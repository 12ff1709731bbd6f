# Notes

## Open questions
None.

## Rules that must always hold
1. At least half the cross section stays archived at every depth of every core, even when curators approve at the same moment.
2. An approval that fits is never refused. Exactly half may be taken, and cuts that only touch end to end don't overlap. So approving just the samples that a series' `fits` lists succeeds, if there are any and nothing has been decided since.
3. A refusal names exactly the depths that would go over, and changes nothing.
4. A researcher sees only their own requests and series. Nothing that they're sent depends on anyone else's, apart from the gaps in ids.
5. A researcher can never approve or decline a request, or become a curator. No request is decided by the one who asked.
6. A request is decided once. An approved one has exactly one cut, of just what was asked for. That cut is never changed or lost, even if its sample comes back or it was approved by mistake.
7. The stretches reported as at their limit are exactly those with half taken, and their holders are exactly the researchers with a cut there.
8. A request lies inside its core, and neither the core nor what was asked for ever changes.
9. Once the admin is told that a token has been replaced, nothing more is saved under it.
10. No new core has the same name as another, however old that is, and even when two curators record them at the same moment. README.md says which names are the same.
11. No call but the health check succeeds with a query field that its route doesn't take, and no decision is saved with anything in its body that the desk would ignore.
12. A write that's too large is refused with a 4xx, and saves nothing.
13. A series is never saved or listed in part. A call that records or decides one saves all that it asked for or nothing, even if curators act at once or the server stops midway. A listing of requests that's followed to its end has all of its samples or none, apart from what `?status=` leaves out.
14. A core's counts have each request once, under the status that it has now. `GET /cores?status=` lists a core, once, exactly if the count that it shows for that status is above 0.

## Other rules
### Requests and series
- A request for more than half, or for depths outside its core, gets 400 at once, since it could never be approved. Any other is accepted whatever has been cut, and holds nothing back while it's pending.
- A new series is checked sample by sample, then for taking more than half by itself, and then for the number pending.
- An error about one sample names it by its place in the list, counting from 0, as in `samples[1]`. If several are outside the core, it names the first.
- A request whose approval is refused stays pending, until a curator declines it. Deciding a request again gets 409 `already_decided`.
- Another researcher's request or series gets 404, as if it didn't exist. Ids are given out in order, and their gaps may show how many others there are. A new series' samples have consecutive ids, but an older one's needn't.
- The limit is kept on the fractions as they were given, so whoever asks for a third or a sixth rounds it.
- Depths go to 100 km, names to 200 characters and a purpose to 2,000.

### Stretches at their limit
- Neighbouring stretches are reported as one, with everyone who has a cut in any part of it.
- A page has the stretches that end below `after`. So one that has grown since the last page is shown again, whole.
- A page that's too large to send gets 507, and a smaller `limit` works. That takes thousands of holders on every stretch, with very long names.

### Queries
- An empty `?status=` gets 400 on `GET /cores`, and is no filter on the lists of requests and series.
- A stray query field gets 400 even under an `Idempotency-Key` that's been used. But if an older build saved that very call, its repeat gets 409 `already_done`, since a 400 would say that it wasn't saved.
- A spare `&` in a query isn't a field, though a decision refuses that too.

### Cores' names
- Names that match once each letter is a capital are the same, so "ß" is "ss". A dot straight above i, ı, I or İ is never an accent, but a dot above another accent is.
- An accented letter is the same letter whether it's sent as one character, or as a letter and its accent.

### Accounts
- Someone who both requests and curates needs two accounts, and nothing knows that those are one person. The admin can issue a token for anyone's account, and so ask in their name.
- To shut someone out, the admin issues a new token and doesn't pass it on.
- Replacing a token waits for that account's writes that have begun. Its others get 401, or 503 if their body was very slow. A read that's under way may still finish.

### Upgrades
- The server won't upgrade an older database in which a request was put outside its core by hand, or was decided by the one who asked. Its log names the step that failed.
