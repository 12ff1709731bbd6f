# Drill Core Sampling Desk

An HTTP service on Postgres, where researchers request samples of drill cores and curators approve the cuts. At least half of a core's cross section always stays archived, at every depth. SPEC.md is the brief, and NOTES.md has the rules.

## Running it
It needs Postgres 14 or later to be installed, with ICU, which the usual packages have.

    export ADMIN_TOKEN=$(openssl rand -hex 16)
    stet run        # builds it, and serves http://127.0.0.1:8080 on a development database

For production, `stet release` builds it into out/. Give that ADMIN_TOKEN (16 bytes or more) and DATABASE_URL, and HOST, PORT and HOSTS (the names it's called by) if need be. It creates its own tables, and several copies can share a database.

In another shell with the same ADMIN_TOKEN:

    call() { token=$1 path=$2; shift 2; curl -s "127.0.0.1:8080$path" -H "Authorization: Bearer $token" "$@"; echo; }

    call $ADMIN_TOKEN /accounts --json '{"name": "Ann", "role": "researcher"}'
    ANN=$(call $ADMIN_TOKEN /accounts/2/token -X POST | cut -d '"' -f 4)
    call $ADMIN_TOKEN /cores --json '{"name": "KTB-1", "interval": {"top_mm": 0, "bottom_mm": 9000}}'

    call $ANN /requests --json '{"core_id": 1, "interval": {"top_mm": 1000, "bottom_mm": 2000}, "fraction": 0.5}'
    call $ANN /requests --json '{"core_id": 1, "interval": {"top_mm": 1500, "bottom_mm": 2500}, "fraction": 0.25}'
    call $ADMIN_TOKEN /requests/1/approve -X POST
    call $ADMIN_TOKEN /requests/2/approve -X POST
    call $ADMIN_TOKEN /cores/1/at-limit

The second approval is refused with 409, and the last two replies are:

    {"error":"less than half would stay archived in the stretch from 1500 to 2000 mm","code":"over_limit","stretches":[{"top_mm":1500,"bottom_mm":2000}]}
    {"items":[{"interval":{"top_mm":1000,"bottom_mm":2000},"holders":[{"id":2,"name":"Ann"}]}]}

### Restoring a backup
**A restore forgets everything since the backup, and the desk can't tell what it has lost.**
- Later cuts are forgotten, although their rock is gone. The desk would approve the same depths again, and leave less than half archived.
- Requests that were approved or declined since are pending again. Later accounts, cores, requests, series and idempotency keys are gone, and their ids will be given to new ones.
- Tokens that were replaced since work again, even those of people who were shut out. Tokens that were issued since don't work.

So before anyone approves again:
1. Stop every copy of the server before you restore. Then start one that only the admin can reach.
2. Issue a new token for every account in `GET /accounts` but the admin's own, and don't pass any on yet. ADMIN_TOKEN is a setting, so check that it's the current one.
3. Record the lost cores and accounts again, and issue those accounts' tokens.
4. Record every cut that was approved since the backup, going by records kept outside the desk and by the cores themselves. If its request is pending, approve it, with `only` for part of a series. If the request is gone, first send it again with its researcher's token. Decline again what was declined.
5. Check each core's `GET /cores/:id/cuts` against those records.
6. Let people back in, and give the new tokens to those who should still have one. Tell them to look up any id that they noted since the backup, since it may now be another request's, and to send again what's missing.

## Routes
Depths are whole millimetres down the borehole. A fraction is of the whole cross section, from 0.0001 to 0.5, with up to four places. The admin is a curator who also manages the accounts.

| Route | Who | What it does |
|-|-|-|
| `POST /accounts` | admin | Registers a `name` with the `role` researcher or curator |
| `POST /accounts/:id/token` | admin | Issues a token, which is shown once, and ends the account's last one |
| `GET /accounts` | curators | Lists the accounts |
| `POST /cores` | curators | Records a core's `name` and `interval` |
| `GET /cores`, `GET /cores/:id` | anyone signed in | Shows cores, with counts of their requests. The list takes `?status=` to keep those with a request in that status |
| `POST /requests` | researchers | Asks for a `fraction` of an `interval` of `core_id`, with an optional `purpose` |
| `GET /requests`, `GET /requests/:id` | anyone signed in | Shows a researcher their own requests, and a curator all. The list takes `?core_id=`, `?series_id=` and `?status=` (pending, approved or declined) |
| `POST /requests/:id/approve` | curators | Records the cut, or replies 409 with the `stretches` that would go over |
| `POST /requests/:id/decline` | curators | Declines the request |
| `POST /series` | researchers | Asks for 1 to 500 `samples` of `core_id`, each an `interval` and a `fraction`, with an optional `purpose` |
| `GET /series`, `GET /series/:id` | anyone signed in | Shows a researcher their own series, and a curator all. The list takes `?core_id=`, and `?status=` to keep those with a sample in that status |
| `GET /series/:id/fit` | curators | Says which pending samples fit |
| `POST /series/:id/approve` | curators | Records a cut for each chosen sample, or for none and replies 409 with the `stretches` that would go over |
| `POST /series/:id/decline` | curators | Declines each chosen sample |
| `GET /cores/:id/at-limit` | curators | Lists the stretches with half taken, each with its holders |
| `GET /cores/:id/cuts` | curators | Lists the cuts and who holds each, by depth. `?top_mm=` and `?bottom_mm=` keep those that overlap |
| `GET /healthz` | anyone | Says whether the server is up |

A request's approve and decline take no body, or an empty JSON object, and no query field. Anything else gets 400 and leaves the request pending, so a curator can't approve less than was asked for, or give a reason.

Every route but `GET /healthz` refuses a query field that it doesn't take, with or without a value, and saves nothing. The routes take those in the table, and each list also takes `?after=` and `?limit=`. The 400 says which fields its route takes. It comes after 401, 403 and 413, and before 404 and 409.

A body of over 65,536 bytes gets 413, once its sender is known to be allowed on that route.

A list has up to 100 `items`, or fewer with `?limit=`. If it has a `next`, pass that as `?after=` for more. A write that was saved, and is sent again within a day with the same `Idempotency-Key` header, gets its first reply, except that a token is issued afresh.

The pages of `GET /requests`, from the first to the last, have all of a series' samples or none, apart from those that `?status=` leaves out. Whatever was saved before the first page was read is listed once, in order of id. **A request or series that's saved after that may be missed altogether,** so begin again at the first page to see what's new.

### Series
    call $ANN /series --json '{"core_id": 1, "purpose": "pollen", "samples": [
      {"interval": {"top_mm": 1990, "bottom_mm": 2010}, "fraction": 0.25},
      {"interval": {"top_mm": 3000, "bottom_mm": 3020}, "fraction": 0.25}]}'
    call $ADMIN_TOKEN /series/1/fit
    call $ADMIN_TOKEN /series/1/approve --json '{"only": [4]}'
    call $ADMIN_TOKEN /series/1/decline -X POST

Going on from the calls above, that cuts the second sample and declines the first, whose fit was:

    {"fits":[4],"blocked":[3],"stretches":[{"top_mm":1990,"bottom_mm":2000}]}

Each sample is an ordinary request with a `series_id`, and can still be decided alone. Their ids rise in the order sent. A series shows how many are `pending`, `approved` and `declined`. It's refused whole if a sample would be, if its samples alone would take more than half anywhere (400 `over_limit`), or if they would pass the 10,000 pending (409 `too_many_pending`).

The fit takes the pending samples in order of id. One `fits` if it leaves half archived beside the core's cuts and the earlier ones that fit, and is otherwise `blocked`. The `stretches` would go over if all were approved. Checking holds nothing back.

Approve and decline decide all the pending samples, or just those in `only`. The first of these that applies refuses the whole call:
1. 400 for any other body or any query, or an `only` that's empty or null, or repeats an id.
2. 404 for a series that doesn't exist.
3. 400 for an id that isn't one of its samples.
4. 409 `already_decided` for naming a decided sample, or having none pending.
5. 409 `over_limit` for an approval that doesn't fit.

### Cores with requests waiting
    call $ADMIN_TOKEN '/cores?status=pending'

Going on from the calls above, the reply is:

    {"items":[{"id":1,"name":"KTB-1","interval":{"top_mm":0,"bottom_mm":9000},"pending":1,"approved":2,"declined":1}]}

A core shows how many of its requests are now `pending`, `approved` and `declined`, counting each sample of a series as one. `?status=` keeps the cores whose count for that status is above 0, and any value but those three gets 400. `GET /requests?core_id=1&status=pending` then lists what's waiting.

**A curator's counts are of everyone's requests, and a researcher's are of their own.** So a researcher's `?status=` lists only the cores on which they have such a request.

### Cores' names
A core whose name is taken gets 409 `name_taken`. Two names are the same if they differ only in upper and lower case, in white space at either end, or in the kind or amount of white space in a gap between words. Tabs and no-break spaces are white space. The letters i, ı, I and İ count as one, whatever accents they carry. A name is stored and shown just as it was sent.

**Any other difference makes another core,** such as punctuation, an accent, or a gap where the other name has none. So the desk can't tell that "KTB-1", "KTB 1" and "KTB1" are one piece of rock, and half could be cut under each. Case is known for every alphabet if Postgres has ICU 72 or later. An older one may miss a few letters that are newer than it is.

A database that already has cores with the same name still opens. They stay separate cores, each with its own requests, cuts and limit, and one more spelling of their name is refused.

## What's checked, and how
**Proved,** for any list of cuts and at every depth. The proofs go by the rows that the database returns. That the SQL finds and saves the right rows is only tested, and no proof rules out a panic or running out of time.

These are proved of the routes, once the caller has been let in and their body and query have been read:
- Cuts are only made by approving pending requests, and only if those together leave half archived beside the core's cuts. An approval that succeeds records its cuts once, and marks its requests as approved.
- Declining only marks pending requests as declined, and never makes a cut.
- A decision on a series takes exactly the samples that `only` names, or without it those that are pending. That choice is only refused for an id that isn't in the series, for a sample that's already decided, or if there's nothing to decide. Which status each of those gets is only tested.
- Approving pending requests that fit is never refused, unless the database fails or misses a row. Reading a series back for the reply is only tested.
- An approval that doesn't fit saves nothing. Its reply is a 409 whose `stretches` are exactly the depths where more than half would be taken, whole and in order. Exactly half may be taken, and cuts that only touch don't overlap. Sending that reply, and the sentence in it, are only tested.
- The stretches reported as at their limit are exactly those with half taken. A page has every such depth from `after` to its `next`, in whole stretches.

These are proved of a calculation alone. That its route gives it the right cuts, samples or cores, and uses its answer, is only tested:
- In a series' fit, a sample fits exactly if it leaves half archived beside the cuts and the earlier samples that fit. Those that fit take no depth past half between them.
- The `stretches` of a fit, and of a new series that asks for too much, are exactly the depths where more than half would be taken.
- A stretch's holders are exactly the researchers with a cut there.
- A query passes exactly if each of its fields is in a given list, and otherwise gets 400. That every route is checked, and against the right list, is only tested.
- Each core, and each series, is paired with the counts found under its own id, or with zeros if there are none. The counting itself, whose requests are counted, and `?status=` are only tested.

**Checked by the database** as it runs, whichever route or program writes, and tested with writes that go around the routes:
- No new cut takes any depth past half. This check shares no code with the proved one. It's made once for the depths that each statement's cuts span, which are noted in the table `cut_span`.
- A request is inside its core. What it asks for never changes, and it's never deleted.
- A decision is final. It's in a curator's name, and never in the name of whoever asked.
- A request has a cut exactly if it's approved. That cut is what was asked for, and is never changed or deleted.
- A series never changes, and is never deleted. Its samples are its own researcher's, of its own core, and no request moves into or out of one.
- No new core has the same name as another. That's tried with every letter that has a case, every accent on an i, every kind of white space, and curators who act at once.
- A core never changes, an account only changes its token, and neither is deleted.

The database doesn't know who is really writing. Someone with its password can still add a curator or another admin, set a token or sign a decision with a curator's id, and the tables' owner can turn the checks off. Nor does it keep a core within 100 km, and a page of `GET /cores` that has a deeper one gets 500.

**Only tested:**
- Curators who act at once can't break the limit, or decide a request twice. That rests on Postgres's serializable transactions, and is tried with simulated crashes and lost replies, and on two real copies of the server.
- A series is recorded or decided whole or not at all, since each call is one transaction. That's tried with simulated crashes and lost replies, and with curators who act at once.
- A listing of requests has each series whole or not at all, since no other request gets an id among its samples'. That's tried under each filter with writes that are held up partway, and on two real copies of the server. It doesn't hold of a series that an older build, or another program, is saving at the time.
- Approving what a fit lists succeeds, if nothing has been decided since.
- Researchers see only their own requests and series, and can't approve or decline. Only the admin changes accounts. Each route is tried as each kind of caller.
- A decision that comes with any other body, or a query, is refused. The step that saves a decision can't be called without that check. What it accepts is tried with generated fields.
- A query field that its route doesn't take is refused, and nothing is saved. Each route that the server has is tried with generated fields, and as each kind of caller.
- A write that's too large is refused and saves nothing. Each write is tried as each kind of caller, and a researcher's and a curator's are also sent in chunks.
- Nothing is saved under a token once it has been replaced, and a stream of writes can't keep the admin from replacing it. Each kind of write is tried, with slow bodies and with waits inside its transaction.
- A researcher is sent the same bytes, on every route, whether another's requests or series are pending, approved, declined or were never made. Both runs use up the same ids, since their gaps are a known leak. How long a reply takes isn't compared.
- The replies to approvals, series and their fits, and the report's pages, agree with a plain model that counts each millimetre.
- A core's counts, and the pages of cores under each `?status=`, agree with a plain list of the requests, for curators and for researchers. A page and its counts are read at one moment, which is tried while curators decide.
- A page of 100 cores takes under two seconds with 100,000 requests, whether they're spread evenly or all on one core. The slowest took 0.7 s.
- A page of series takes under two seconds straight after 198 series of 500 are sent. So does each list of series, cores and requests when Postgres's statistics and plans are out of date in other ways, which slow/stale_plans.py tries outside the gate.
- Only pending requests count towards a researcher's 10,000, each sample among them, even if several are sent at once.
- Recording, checking or deciding 500 short samples takes under two seconds on a core with 10,000 cuts, even if half of those run its whole length. Each took under 0.2 s.
- Decisions, reports, lists and series of 500 work on a core with 100,000 cuts. The slowest, a page of stretches with 1,000 holders each, took under a second.
