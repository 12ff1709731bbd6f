# Drill Core Sampling Desk

A drill core is a long cylinder of rock that was pulled from a borehole, and what's cut from it is gone for good. This desk is an HTTP service, on Postgres, for a repository of such cores. Researchers ask it for samples, and curators approve or decline each cut. It refuses any approval that would leave less than half of a core's cross section archived, at any depth.

SPEC.md is the owner's brief, and NOTES.md lists the rules that must always hold.

## Trying it
You need Stet, curl 7.82 or later, and Postgres 14 or later with ICU, which the usual packages have. This builds the desk, starts a development database and serves http://127.0.0.1:8080:

    export ADMIN_TOKEN=$(openssl rand -hex 16)
    stet run

**The examples need an empty database,** since they rely on the ids that a new one gives out. The development database is empty the first time. To empty it again, stop the desk and remove the folder that `stet run` said has its data.

Run these in another shell with the same ADMIN_TOKEN. The admin registers Ann and records a core. Ann asks for two samples that overlap, and the admin tries to approve both.

    call() { token=$1 path=$2; shift 2; curl -s "127.0.0.1:8080$path" -H "Authorization: Bearer $token" "$@"; echo; }

    call $ADMIN_TOKEN /accounts --json '{"name": "Ann", "role": "researcher"}'
    ANN=$(call $ADMIN_TOKEN /accounts/2/token -X POST | cut -d '"' -f 4)
    call $ADMIN_TOKEN /cores --json '{"name": "KTB-1", "interval": {"top_mm": 0, "bottom_mm": 9000}}'

    call $ANN /requests --json '{"core_id": 1, "interval": {"top_mm": 1000, "bottom_mm": 2000}, "fraction": 0.5}'
    call $ANN /requests --json '{"core_id": 1, "interval": {"top_mm": 1500, "bottom_mm": 2500}, "fraction": 0.25}'
    call $ADMIN_TOKEN /requests/1/approve -X POST
    call $ADMIN_TOKEN /requests/2/approve -X POST
    call $ADMIN_TOKEN /cores/1/at-limit

The first cut takes half, so the second approval is refused with 409. The last two replies name the depths that would go over, and the stretch that's now at its limit:

    {"error":"less than half would stay archived in the stretch from 1500 to 2000 mm","code":"over_limit","stretches":[{"top_mm":1500,"bottom_mm":2000}]}
    {"items":[{"interval":{"top_mm":1000,"bottom_mm":2000},"holders":[{"id":2,"name":"Ann"}]}]}

## Routes
A caller signs in by sending their token as `Authorization: Bearer`. Depths are whole millimetres down the borehole. A fraction is of the whole cross section, from 0.0001 to 0.5, with up to four places. The admin is a curator who also manages the accounts.

| Route | Who | What it does |
|-|-|-|
| `POST /accounts` | admin | Registers a `name` with the `role` researcher or curator |
| `POST /accounts/:id/token` | admin | Issues a token, which is shown once, and ends the account's last one |
| `GET /accounts` | curators | Lists the accounts |
| `POST /cores` | curators | Records a core's `name` and `interval` |
| `GET /cores`, `GET /cores/:id` | anyone signed in | Shows cores, with counts of their requests. The list takes `?status=` to keep those with a request in that status |
| `POST /requests` | researchers | Asks for a `fraction` of an `interval` of `core_id`, with an optional `purpose` |
| `GET /requests`, `GET /requests/:id` | anyone signed in | Shows a researcher their own requests, and a curator all. The list takes `?core_id=`, `?series_id=` and `?status=` (pending, approved or declined) |
| `POST /requests/:id/approve` | curators | Records the cut, or replies 409 with the `stretches` that would go over |
| `POST /requests/:id/decline` | curators | Declines the request |
| `POST /series` | researchers | Asks for 1 to 500 `samples` of `core_id`, each an `interval` and a `fraction`, with an optional `purpose` |
| `GET /series`, `GET /series/:id` | anyone signed in | Shows a researcher their own series, and a curator all. The list takes `?core_id=`, and `?status=` to keep those with a sample in that status |
| `GET /series/:id/fit` | curators | Says which pending samples fit |
| `POST /series/:id/approve` | curators | Records a cut for each chosen sample, or for none and replies 409 with the `stretches` that would go over |
| `POST /series/:id/decline` | curators | Declines each chosen sample |
| `GET /cores/:id/at-limit` | curators | Lists the stretches with half taken, each with its holders |
| `GET /cores/:id/cuts` | curators | Lists the cuts and who holds each, by depth. `?top_mm=` and `?bottom_mm=` keep those that overlap |
| `GET /healthz` | anyone | Says whether the server is up |

A request's approve and decline take no body, or an empty JSON object, and no query field. Anything else gets 400 and leaves the request pending, so a curator can't approve less than was asked for, or give a reason.

Every route but `GET /healthz` refuses a query field that it doesn't take, with or without a value, and saves nothing. The routes take those in the table, and each list also takes `?after=` and `?limit=`. The 400 says which fields its route takes. It comes after 401, 403 and 413, and before 404 and 409.

A researcher may have 10,000 requests pending, counting each sample of a series. A call that would add more gets 409 `too_many_pending`.

A body of over 65,536 bytes gets 413, once its sender is known to be allowed on that route.

A list has up to 100 `items`, or fewer with `?limit=`. If it has a `next`, pass that as `?after=` for more. A write that was saved, and is sent again within a day with the same `Idempotency-Key` header, gets its first reply, except that a token is issued afresh.

The pages of `GET /requests`, from the first to the last, have all of a series' samples or none, apart from those that `?status=` leaves out. Whatever was saved before the first page was read is listed once, in order of id. **A request or series that's saved after that may be missed altogether,** so begin again at the first page to see what's new.

### Series
A series is several samples down one core, which are asked for together and can be decided together.

    call $ANN /series --json '{"core_id": 1, "purpose": "pollen", "samples": [
      {"interval": {"top_mm": 1990, "bottom_mm": 2010}, "fraction": 0.25},
      {"interval": {"top_mm": 3000, "bottom_mm": 3020}, "fraction": 0.25}]}'
    call $ADMIN_TOKEN /series/1/fit
    call $ADMIN_TOKEN /series/1/approve --json '{"only": [4]}'
    call $ADMIN_TOKEN /series/1/decline -X POST

Going on from the calls above, that cuts the second sample and declines the first, whose fit was:

    {"fits":[4],"blocked":[3],"stretches":[{"top_mm":1990,"bottom_mm":2000}]}

Each sample is an ordinary request with a `series_id`, and can still be decided alone. Their ids rise in the order sent. A series shows how many are `pending`, `approved` and `declined`. It's refused whole if a sample would be, if its samples alone would take more than half anywhere (400 `over_limit`), or if the researcher would then have too many requests pending.

**A series that's sent twice without an `Idempotency-Key` is two series,** and nothing tells a curator that one repeats the other. A series of 500 samples may be too large to send if its JSON is deeply indented, so send it on one line.

The fit takes the pending samples in order of id. One `fits` if it leaves half archived beside the core's cuts and the earlier ones that fit, and is otherwise `blocked`. The `stretches` would go over if all were approved. Checking holds nothing back.

Approve and decline decide all the pending samples, or just those in `only`. The first of these that applies refuses the whole call:
1. 400 for any other body or any query, or an `only` that's empty or null, or repeats an id.
2. 404 for a series that doesn't exist.
3. 400 for an id that isn't one of its samples.
4. 409 `already_decided` for naming a decided sample, or having none pending.
5. 409 `over_limit` for an approval that doesn't fit.

### Cores with requests waiting
A curator finds the cores that have requests to decide like this:

    call $ADMIN_TOKEN '/cores?status=pending'

Going on from the calls above, the reply is:

    {"items":[{"id":1,"name":"KTB-1","interval":{"top_mm":0,"bottom_mm":9000},"pending":1,"approved":2,"declined":1}]}

A core shows how many of its requests are now `pending`, `approved` and `declined`, counting each sample of a series as one. `?status=` keeps the cores whose count for that status is above 0, and any value but those three gets 400. `GET /requests?core_id=1&status=pending` then lists what's waiting.

**A curator's counts are of everyone's requests, and a researcher's are of their own.** So a researcher's `?status=` lists only the cores on which they have such a request.

### Cores' names
A core whose name is taken gets 409 `name_taken`. Two names are the same if they differ only in upper and lower case, in white space at either end, or in the kind or amount of white space in a gap between words. Tabs and no-break spaces are white space. The letters i, ı, I and İ count as one, whatever accents they carry. A name is stored and shown just as it was sent.

**Any other difference makes another core,** such as punctuation, an accent, or a gap where the other name has none. So the desk can't tell that "KTB-1", "KTB 1" and "KTB1" are one piece of rock, and half could be cut under each. That includes differences that nobody can see, such as another kind of hyphen, or an invisible character in pasted text. Case is known for every alphabet if Postgres has ICU 72 or later. An older one may miss a few letters that are newer than it is.

A database that already has cores with the same name still opens. They stay separate cores, each with its own requests, cuts and limit, and one more spelling of their name is refused.

## Running it for real
`stet release` builds the desk into out/. Give that ADMIN_TOKEN, which must have 16 bytes or more, and DATABASE_URL. If need be, also set HOST, PORT and HOSTS, which lists the names that it's called by. It creates its own tables, and several copies can share a database.

### Restoring a backup
**A restore forgets everything since the backup, and the desk can't tell what it has lost.**
- Later cuts are forgotten, although their rock is gone. The desk would approve the same depths again, and leave less than half archived.
- Requests that were approved or declined since are pending again. Later accounts, cores, requests, series and idempotency keys are gone, and their ids will be given to new ones.
- Tokens that were replaced since work again, even those of people who were shut out. Tokens that were issued since don't work.

So before anyone approves again:
1. Stop every copy of the server before you restore. Then start one that only the admin can reach.
2. Issue a new token for every account in `GET /accounts` but the admin's own, and don't pass any on yet. ADMIN_TOKEN is a setting, so check that it's the current one.
3. Record the lost cores and accounts again, and issue those accounts' tokens.
4. Record every cut that was approved since the backup, going by records kept outside the desk and by the cores themselves. If its request is pending, approve it, with `only` for part of a series. If the request is gone, first send it again with its researcher's token. Decline again what was declined.
5. Check each core's `GET /cores/:id/cuts` against those records.
6. Let people back in, and give the new tokens to those who should still have one. Tell them to look up any id that they noted since the backup, since it may now be another request's, and to send again what's missing.

## What's proved, and what's only tested
### What a curator can rely on
- **An approval never leaves less than half archived.** That's proved of the cuts that the desk finds in the database. Finding them is only tested, and so are curators who approve at the same moment. The database checks every new cut again by itself.
- **An approval that fits isn't refused, and one that doesn't fit saves nothing and names exactly the depths that would go over.** That's proved, of the same cuts.
- **The stretches reported as at their limit are exactly those with half taken.** That's also proved of the cuts that are found. That the report names the right holders is only tested.
- **A decision is final, and a cut is just what was asked for and is never lost.** The database enforces that, though [a restore](#restoring-a-backup) forgets what came after its backup.
- **Researchers see only their own requests, and can't approve any.** That's only tested, though the database also refuses a decision in a researcher's name.
- **A series is recorded or decided whole, or not at all.** That's only tested.

The rest of this section says just how far each kind of check goes. `stet prove` checks the proofs, and `stet test --scripts` runs the tests.

### Proved
The proofs hold for any list of cuts and at every depth. They go by the rows that the database returns. That the SQL finds and saves the right rows is only tested, and no proof rules out a panic or running out of time.

These are proved of the routes, once the caller has been let in and their body and query have been read:
- Cuts are only made by approving pending requests, and only if those together leave half archived beside the core's cuts. An approval that succeeds records its cuts once, and marks its requests as approved. Declining only marks pending requests as declined, and never makes a cut.
- Approving pending requests that fit is never refused, unless the database fails or misses a row. Exactly half may be taken, and cuts that only touch don't overlap. Reading a series back for the reply is only tested.
- An approval that doesn't fit saves nothing. Its reply is a 409 whose `stretches` are exactly the depths where more than half would be taken, whole and in order. Sending that reply, and the sentence in it, are only tested.
- A decision on a series takes exactly the samples that `only` names, or without it those that are pending. That choice is only refused for an id that isn't in the series, for a sample that's already decided, or if there's nothing to decide. Which status each of those gets is only tested.
- A page of the stretches at their limit has exactly the depths with half taken, from `after` to its `next`, in whole stretches.

These are proved of a calculation alone. That its route gives it the right input, and uses its answer, is only tested:
- In a series' fit, a sample fits exactly if it leaves half archived beside the cuts and the earlier samples that fit. Those that fit take no depth past half between them.
- The `stretches` of a fit, and of a new series that asks for too much, are exactly the depths where more than half would be taken.
- A stretch's holders are exactly the researchers with a cut there.
- A query passes exactly if each of its fields is in a given list, and otherwise gets 400.
- Each core, and each series, is paired with the counts found under its own id, or with zeros if there are none. The counting itself, whose requests are counted, and `?status=` are only tested.

### Enforced by the database
The database keeps these rules whichever route or program writes to it. They aren't proved, but are tested with writes that go around the routes, and src/database.stet lists them in full.

No new cut takes any depth past half, by a check that shares no code with the proved one. A request lies inside its core, and is decided once, in the name of a curator who didn't ask for it. It has a cut exactly if it's approved. No new core has another's name. No account, core, series, request or cut is deleted or edited, except that a request is decided and an account's token is replaced.

The database doesn't know who is really writing. Someone with its password can still add a curator or another admin, set a token or sign a decision with a curator's id, and the tables' owner can turn the checks off. Nor does it keep a core within 100 km, and a page of `GET /cores` that has a deeper one gets 500.

### Only tested
Everything else is only tested, by the scenes in src/scenes/ and the scripts in test/. These are the parts that matter most:
- **Curators who act at once** can't break the limit, decide a request twice or save part of a series. That rests on Postgres's serializable transactions, and is tried with simulated crashes and lost replies, and on two real copies of the server.
- **Each route is tried as each kind of caller,** with stray query fields and with bodies that are too large. Nothing is saved under a token once it has been replaced.
- **Researchers are kept apart.** One is sent the same bytes whatever has become of another's requests, apart from the gaps in ids. How long a reply takes isn't compared.
- **A listing of requests has each series whole or not at all.** That doesn't hold of a series that an older build, or another program, is saving at the time.
- **The replies agree with plain models** of approvals, series and their fits, the stretches at their limit and each core's counts. Approving what a fit lists succeeds, if nothing has been decided since.

### Speed
The scripts in test/ allow two seconds for a page of cores or series among some 100,000 requests. They allow the same for recording, checking or deciding 500 samples on a core with 10,000 cuts. They also try decisions, reports and lists on a core with 100,000 cuts, with no such limit. slow/stale_plans.py times the lists of cores, series and requests while Postgres's statistics and plans are out of date. It takes about a minute, so it's run by hand, as its header says.
