# Reviews

## 2027-01-06, of commit 9273166

### Bugs
One, which few users could meet.

**A core can be recorded twice if its name has an İ with an accent below it.**
- Input: `POST /cores` with the name `"Vi\u0323nh 1"`, and then with `"V\u0130\u0323NH 1"`, each from 0 to 9000 mm. The first is "Vịnh 1", and the second is the same text in Turkish capitals. `"\u012f 2"` and `"\u0130\u0328 2"` are another such pair.
- Right answer: the second gets 409 `name_taken`. NOTES.md says that i, ı, I and İ count as one letter, so the names differ only in case (rule 10). `"V\u1ecaNH 1"` does get 409, and so does `"N\u0130\u0302 3"` after `"Ni\u0302 3"`, where the accent is above.
- What it did: both got 201, and 0.5 of 1000 to 2000 mm was then approved under each.

### For the owner to decide
Each of these was seen, and none is counted as a bug. The first four can cost rock.
1. **Names that look the same can be different cores.** After "KTB-1", these each got 201, and had half of the same metre cut: "KTB 1", "KTB-1" with a non-breaking hyphen (U+2011), and "KTB-1" with an invisible U+200B or U+FEFF, as pasted text may have. README.md warns of "any other difference", but a curator can't see the last three. Should they be refused?
2. **A mistake can't be mended.** A core recorded to 900 mm in place of 9000 keeps its name for good. Recorded again under another, it has none of its cuts, and the same depths were cut to half again. Nor can a mistaken approval be undone before the rock is cut.
3. **A series that's sent twice without an `Idempotency-Key` is two series.** Both were approved, with no hint that one repeats the other.
4. **One person can ask and approve.** The admin issued a token for Bo, asked in his name and approved it, and Bo is listed as the holder. Someone with the database's password can add another admin.
5. **A researcher's counts are of their own requests.** Bo sees 0, 0, 0 on a core where a curator sees 0, 1, 0. That's the open question in NOTES.md. It keeps to SPEC.md, and not to the ticket's literal words.
6. **A series of 500 may be too large to send.** With seven-digit depths, one is 38,043 bytes on one line and gets 201. Indented by four spaces it's 82,063, and gets 413.
7. **`GET /series` can take 8 s just after a bulk load.** Postgres had analyzed a database with one series of 100 samples. Then 198 series of 500, with purposes of 1,500 letters, were sent over 100 cores in 20 s. A curator's page took 7.4 to 8.1 s. A like load with fresh statistics took under 0.4 s.

Two more gaps are as described, and unlikely to hurt anyone. A page of 100 stretches with 2,500 long-named holders each gets 507, and `?limit=5` works. A core put below 100 km by hand makes its page of `GET /cores` get 500.

### Tried, with nothing wrong
- Fractions, depths and ids at and past their limits. Repeated and unknown fields, NULs, half a surrogate pair, and the names that expand most. Odd bodies on decisions, odd values of `?status=`, and bad cursors.
- A stranger, and a researcher reading another's requests and series or trying to approve. An `Idempotency-Key` repeated, and reused on another request, route and account.
- 12 researchers and 6 curators at once for 40 s, on two copies, one of which was killed five times. Lost calls were sent again under their keys. Of 13,556 requests none was lost or doubled, and no depth went past half. The cuts, stretches, holders and each caller's counts agreed with a model, page by page.
- 12 interleaved series of 500, sent at once and then approved at once, on one core.
- `GET /cores` with 100,000 requests sent through the routes, with fresh and stale statistics: 0.52 s at worst. A report and a refusal on a core with 300,000 cuts: 1.2 s at worst.
- Going round the routes in SQL: deleting or truncating cuts, and cutting past half while emptying or changing `cut_span`.

Upgrading an older database, and replacing a token during a write, weren't tried.

### What's called proved
In a scratch copy, all 74 claims were still proved with these slips in it. The committed code has none of them.
- A series' fit ignores the core's cuts, and its `stretches` ignore the samples.
- A new series is accepted although its own samples go over in one stretch.
- Each stretch's holders are worked out from no cuts.
- `GET /cores/:id` always shows zeros.
- Approving a series that fits fails, when the series is read back for the reply.

## 2027-01-06, a second review, of commit 6ac532a

### Bugs
None new. The code hasn't changed, so the bug above is still open.

### For the owner to decide
Each of these was seen, and none is counted as a bug. The first four can cost rock.
1. **A curator who pages while a series is being saved can see just part of it, and then approve it all.** While Ann's series of 500 was being saved, Bo sent two requests, and a curator read the first page of `GET /requests?core_id=…&limit=1`. Following `next` to the end showed 202 of her samples in one run, 32 in another and none in others, with no hint of the rest. With pages of 100 a whole series was missed too. Approving it with no body cut all 500. The window is a fraction of a second, and a fresh listing has everything. Should README.md warn of that, and advise `only`?
2. **A Greek name in capitals is another core.** Greek drops its accents in capitals, so "Πάρος 1" is written "ΠΑΡΟΣ 1". Both got 201, and half of the same metre was cut under each. README.md says that an accent makes another core, but NOTES.md says that names which match in capitals are the same. Full-width "ＫＴＢ" and Cyrillic "КТВ" aren't "KTB" either, and a name of just U+200B is accepted.
3. **An upgrade doesn't tell anyone of twins.** A database from the first build had "KTB-1" and "ktb-1 ". They stayed separate, as README.md says, and half of the same metre was then cut under each. Nothing in the log names them.
4. **Restoring a backup forgets later cuts, and brings back replaced tokens.** After `pg_restore`, a curator who had been shut out since the backup approved half of a metre that had also been cut since. README.md doesn't say what to do again after a restore.
5. **Sixths don't add up to half.** Of three requests for 0.1667, the third is refused. Three of 0.1666 are approved, but their stretch isn't reported as at its limit, although real sixths would leave nothing more to take.
6. **Gaps in ids can give an exact count.** Bo's requests got the ids 9 and 47, around Ann's series of 37. NOTES.md says "roughly". He doesn't learn whose they are, or on which core.
7. **A list ignores a filter that it doesn't know.** A curator's `GET /requests?researcher_id=3` and `?core=2` list every request, and `GET /cores/1/at-limit?top_mm=250` every stretch, each with 200. Should those get 400?

### Tried, with nothing wrong
- Upgrading databases made by the builds of 1b3da2c, 40e25f5 and d340e27, with the old build still serving. The first two upgrades were killed partway, and three copies were then started at once. Tokens, cursors, cuts and replies kept under an `Idempotency-Key` all carried over.
- Replacing a token 30 times, each under 12 writers on two copies. Nothing was saved after the admin's reply. A write with half its body sent got 401, and ten replacements at once left one working token.
- Ending every database connection 24 times, while 200 series were sent and approved with retries under their keys. There were exactly 10,000 requests and cuts.
- A route's approval racing one made in SQL, at each isolation level, with deferred and immediate constraints. Just one was saved each time.
- `pg_dump` and `pg_restore`. The requests, the limit and the taken names survived.
- 20 curators each approving a series of 500 at once, on one core with over 86,000 cuts: all got 200, the last after 12 s. Large approvals beside a stream of small ones, and 200 calls at once from one account, got no 503.
- Each status filter of the lists, for four callers, with 100,000 requests mostly on one core: 1.3 s at worst with stale statistics, and under 0.1 s with fresh ones.
- An `only` sent in chunks, as plain text, gzipped or cut short. None was taken for "approve all". Nor does `GET` or `HEAD` approve.
- Full pages of the longest purposes, in control characters, quotes and emoji. Windows that only touch a cut. Final sigma, iota below, ligatures, Georgian and Hangul in names.

What README.md calls proved wasn't checked again, as the issue asked.
