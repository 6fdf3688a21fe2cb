# Ownership Change Experience Transfer

An insurance rater needs to know whose claims history a business carries after it's sold, merged, split or reopened under new owners. This HTTP service works that out. Analysts report each business's own yearly payroll and losses, which are its *experience*, and record each change of ownership. A rater can then ask what any business carries on any date, and where it came from. When an analyst corrects a record, every successor that it affects is rebuilt at once.

## Try it

Paste this into a shell in the project's folder. It builds the server and starts it on a temporary folder, records that Bolt bought Acme, asks what Bolt carries and where Acme's history went, and stops the server.

```sh
stet build
TOKEN=$(python3 -c 'import secrets; print(secrets.token_hex(16))')
DATA=$(mktemp -d) ANALYST_TOKENS=ann:$TOKEN tmp/main 2>tmp/example.log &
curl -s --retry 30 --retry-delay 1 --retry-connrefused -o /dev/null 127.0.0.1:8080/healthz

api() { route=$1; shift; curl -s "127.0.0.1:8080$route" -H "Authorization: Bearer $TOKEN" "$@"; echo; }

api /entities/acme -X PUT --json '{"name": "Acme Tools"}'
api /entities/bolt -X PUT --json '{"name": "Bolt Holdings"}'
api /entities/acme/years/2023 -X PUT --json '{"payroll": 500000, "losses": 12000.50}'
api /changes --json '{"date": "2024-07-01", "rule": "acquisition", "predecessor": "acme", "successor": "bolt"}'

api '/entities/bolt/experience?as_of=2024-07-01'
api '/entities/acme/holders?as_of=2024-07-01&first_year=2021&last_year=2023'
kill $!
```

The first `curl` waits for the server, whose log goes to tmp/example.log. The last two answers are shown below, with the change's id left out.

## Asking about a business

The API calls a business an *entity*. There are three queries about one, and each takes an `as_of` date, which is today in UTC if it's left out.

**What does it carry?** Ask for its `experience`:

```json
{"entity": "bolt", "as_of": "2024-07-01",
 "carried": [{"year": 2023, "payroll": 500000.00, "losses": 12000.50}],
 "inherited": [{"change": "…", "date": "2024-07-01", "rule": "acquisition", "predecessors": ["acme"],
                "years": [{"year": 2023, "payroll": 500000.00, "losses": 12000.50}]}]}
```

`carried` is the entity's own years that have begun, plus what it has inherited, less what it has passed on or dropped. `inherited` says what each change gave it.

**Where did its own history go?** Ask for its `holders`:

```json
{"entity": "acme", "as_of": "2024-07-01", "ended": "2024-07-01",
 "holders": [{"entity": "bolt", "name": "Bolt Holdings", "through": ["…"],
              "years": [{"year": 2023, "payroll": 500000.00, "losses": 12000.50}],
              "total": {"payroll": 500000.00, "losses": 12000.50}}],
 "dropped": [], "total": {"payroll": 500000.00, "losses": 12000.50}}
```

`through` has the changes that moved or divided an item's figures on their way, in order of effect. `dropped` has the `change`, `years` and `total` of each new start that dropped some, and the answer's `total` includes them. `ended` is null if the entity hadn't ended by `as_of`.

**Whose history does it carry?** Ask for its `sources`. A source is the entity that first reported a figure as its own, so an entity may be one of its own sources. The answer has `entity`, `as_of`, `sources` and `total`, and its items are like those of `holders`.

Sources and holders are listed in order of id. A year of zeros is left out of them, and so is an item with no years. Both take a rating period, from `first_year` to `last_year` inclusive.

## Recording a change

A change has a `date`, a `rule` and that rule's fields.

| `rule` | Fields | What's inherited |
|-|-|-|
| `acquisition` | `predecessor`, `successor` | The successor inherits all of the predecessor's experience. |
| `merger` | `predecessors` (two or more), `successor` | The successor inherits the sum of theirs. If one of the merging businesses survives, it's the successor and not a predecessor. |
| `partial_sale` | `predecessor`, `shares`, as in `{"acme": 62.5, "bolt": 37.5}`, and optionally `last_year` | Each successor inherits its percentage, which has up to two decimals. They have to add up to 100, so a seller lists itself for the share that it keeps. |
| `new_start` | `predecessor`, `successor` | The successor inherits nothing, and the predecessor's experience is dropped. |

A successor adds what it inherits to what it had. A predecessor ends on the change's date, unless it keeps a share.

A partial sale divides every year that began before its date, unless it names the last one that it divides:

```json
{"date": "2024-01-15", "rule": "partial_sale", "predecessor": "fern",
 "shares": {"fern": 70, "gale": 30}, "last_year": 2023}
```

Gale gets 30% of the years up to 2023, and Fern keeps all of 2024. The later years aren't in any party's `inherited` item for the sale, and don't put it in a `through`. A later change passes them on as usual. A `last_year` of null is the same as leaving it out, and a change is shown with one only if it has one.

A correction replaces the whole change, so one that leaves out `last_year` removes it. A change that should never have been recorded can be withdrawn.

NOTES.md has the finer rules, such as who gets an odd cent, and which of two changes on one day comes first.

## What's proved and what's tested

In short, it's proved that each change moves experience as its rule says, to the cent, and that no write leaves a successor out of date. What the routes send, most of sources and holders, and what happens in a shutdown are only tested.

The server saves what each change left each of its parties with, in a table called the ledger, and answers queries from that. Sources and holders aren't saved, but traced when they're asked for.

### Proved

These are proved, and those about figures hold for each year's payroll and losses:
- What an entity carries into a change, or on a date, is what its latest change left it with, plus its own years that have begun since. Each own year enters just once, at the entity's first change after that year began, so none is counted twice or lost between two changes.
- A ledger is *right* if it has nothing but the stored changes' entries, and each change, starting from what its parties carry into it, keeps these rules:
  - After an acquisition or a merger, the successor inherits exactly the sum of its predecessors'.
  - After a new start, it inherits nothing.
  - After a partial sale, each successor inherits its stated share, to within less than a cent. For a year after the sale's `last_year`, nobody inherits a cent, and every party carries just what it did before.
  - A predecessor keeps nothing but its own share in a partial sale, and any years after that sale's `last_year`. A successor adds to what it had.
  - Together the parties carry exactly as much afterward as before, apart from what a new start drops.
- Every write that starts from a right ledger leaves a right one, so no successor is left out of date. That holds for any route that's added later, too.
- Replaying all the changes, as the server does when it starts, gives a right ledger whatever was there before.
- No route, including one that's added later, records or corrects a change so that it's dated outside 1900 to 2199, has the same date, seller and shares as another stored sale, or leaves any year with a business that it ends. So in a right ledger, a business carries nothing out of the change that ends it. None of this is claimed of what an older release saved.
- The search for a duplicate finds one just when another stored sale has the same date, seller and shares.
- Tracing a figure for sources or holders never loses or makes up a cent: the parts that are held or dropped add up to the source's figure, and none is negative.
- When a party to a partial sale draws its amount from the seller's sources, no source gives more than it has left. Each gives in proportion to what earlier parties left of it, to within less than a cent. So a party can end up more than a cent from its stated percentage of any one source.

The proofs don't promise that a request succeeds, and they trust the store to keep what's saved.

### Only tested

- A correction gives exactly the experience that recording it correctly at first would have, and a restart changes nobody's. The proofs show that the ledger is right afterward, but leave open who gets a partial sale's odd cent, and whether a year of zeros is listed. In the tests, random writes give exactly the ledger that's built from nothing.
- The total over a whole history is what was reported, less what new starts dropped. The proof is of each change and each own year in it.
- A route accepts a valid request and stores what it was sent, and a response shows what's in the ledger. Random changes, corrections and reports give the same `carried`, `inherited` and refusals as a plain model, on every date that it has and after a restart. They include mergers of up to five, and sales of up to five shares with two decimals, with and without a `last_year`.
- Sources and holders match a plain model after random changes, corrections and reports, and agree with each other. That covers finding the changes and reports to trace, how much each party draws, who is listed with what, what's dropped, and which source gives an odd cent. It also covers `through`, `ended`, the rating period and a sale's `last_year`.
- A start does replay the changes, and saves and logs what it mends, whether entries were wrong, missing or left over. That includes a whole ledger of over 64 MiB.
- A write that's interrupted is made whole or not at all, and is kept if it was acknowledged. The tests try a corrected rule or `last_year`, a date moved past another change, a withdrawal and a late report, under every rule. They simulate a SIGTERM, a crash, a power failure, a full disk and a failed sync.
- Each refusal has the right status, `error` and `field`, comes in the right order, and changes nothing.
- An `ETag` differs just when the change is shown differently, and a write with `If-Match` is made just when it matches. Two analysts read and correct at random, among restarts and other writes, and also at the same time.
- Saved changes that would now be refused stay in effect, and cause no other refusal. The random runs include repeated sales, and sellers that ended with a `last_year`.
- Writes that race leave consistent records, each rebuild is logged, and every route but the health check needs a token.
- The built server handles a chain of 500 sales and a 5,000-way split and merger, and corrects the `last_year` of a 5,000-way sale. It also answers for sources and holders at the three sizes under Limits, and gives 422 past their limits on time and memory. It sends an experience answer of 240 MB whole, and gives 422 past 256 MiB.

### Checked at run time

- Every write is checked to leave no change with an unregistered entity, and no entity with a change or a year after its end.
- Every answer's sources are checked to add up to what the entity carries, and its holders and drops to what it reported, for each year. If they didn't, the request would fail.
- The proofs rest on two checks of the store's answers, which would fail the request: that the entries found on either side of a change or a date are on those sides, and that the list of a write's edits is complete.
- A year's sum that overflowed would fail the request too, though the limits leave no way to reach that.

## Running the server

`stet build` writes the server to tmp/main. Set `ANALYST_TOKENS` to a list of `name:token` pairs, separated by commas. Everyone who has a token may read and change everything. The server listens on `HOST` (127.0.0.1) and `PORT` (8080), and keeps its data in the folder `DATA` (data). If it's called by a domain name, put that in `HOSTS`.

### The log

Every write rebuilds the successors that it affects, in the same transaction, and then logs each entity that it rebuilt, as in `info: rebuilt entity=bolt cause=corrected change=…`. Those lines are the only record of rebuilds. They can be lost in a crash just after the save, or if whatever reads the log falls behind.

### Restarts and upgrades

A start replays every change, and mends the saved experience if that's different, as after a release that changes a rule. It needs room for that: if the disk is full, or the memory limit (`STET_MEMORY`) can't hold the old experience beside the new, it says so and exits with 1. Give it more, and start it again.

**A change that's already saved stays in effect, even if it would now be refused** for its date, for its `last_year` or as a duplicate, until it's withdrawn or corrected to an acceptable one. It doesn't stop a start, and causes no new refusal but that of its own duplicate. Nothing flags it, so look through `GET /changes` for any that an older release accepted.

A release from before `last_year` won't start on data that has one.

## Routes

| Route | What it does |
|-|-|
| `PUT /entities/:id` | Registers or renames an entity |
| `GET /entities`, `GET /entities/:id` | Shows entities with their own years |
| `PUT`, `DELETE /entities/:id/years/:year` | Reports or removes one of its own years |
| `GET /entities/:id/experience` | Shows what it carries, and what each change gave it |
| `GET /entities/:id/sources` | Breaks down what it carries by source |
| `GET /entities/:id/holders` | Shows who carries its own years, and what new starts dropped of them |
| `POST /changes` | Records a change, and returns it with its `id` |
| `GET /changes`, `GET /changes/:id` | Shows changes, in the order that they take effect |
| `PUT`, `DELETE /changes/:id` | Corrects a change by replacing it, or withdraws it |
| `GET /healthz` | Says whether it's serving. Only this route needs no token |

### Paging

A list takes `limit` (50, and from 1 to 200) and `from`, which is the `next` of the page before. **Paging through changes can miss one whose date is corrected meanwhile,** since it may move to a page that has already been read.

### Repeated and competing writes

A write that repeats one of its analyst's `idempotency-key` headers within a day is done only once. The same key on a different request gets 409 `key_reused`.

When one change is read, recorded or corrected, the reply has an `ETag` header. It differs when the change does, and no restart or other write alters it. Send it back as `If-Match` with a correction or a withdrawal, which is then refused if the change has been altered meanwhile. Without `If-Match`, the later write wins.

## Refusals

A change is refused for the first of these reasons that applies, whether it's being recorded or corrected. A withdrawal can be refused for the third or the fourth, and a reported year can get `year_after_end`.

1. It gets 400 if its fields don't fit its rule. A `last_year` has to be a whole number from 1900 to 2199, and only a partial sale can have one.
2. It gets 400, with `date` as the `field`, if it's dated outside 1900-01-01 to 2199-12-31. Or else it gets 400, with `last_year` as the `field`, if it's a sale that has one and whose seller keeps no share. That's so whatever the year, since the seller ends and would be left holding the later ones.
3. It gets 404 if there's no change with that id.
4. It gets 412 `precondition_failed` if its `If-Match` doesn't match, so read the change again.
5. It gets 409 if it would contradict the records. The reply has the `entity` at fault, and one of these as its `error`:
   - `unknown_entity` means that the entity isn't registered.
   - `change_after_end` means that it would take part in a change after it ends, as by being sold twice.
   - `year_after_end` means that it would have figures for a year that begins on or after the day that it ends.
6. It gets 409 `duplicate_change` if another stored partial sale has the same date, seller and shares. The reply has the seller as `entity`, and the other sale's id as `change`. It doesn't matter how the shares are ordered or written, or what either's `last_year` is. **A repeat with another date or other shares isn't caught,** and is charged twice.

The three queries give 400 for a parameter that's unknown or empty, and for a rating period that ends before it begins.

## Limits

The service holds up to 500,000 entities. An id is 1 to 64 of a-z, 0-9, - and _, and a name has up to 200 characters. A reported year, and each end of a rating period, is from 1900 to 2199, but `as_of` may be any date. A reported figure can be up to 100 billion, and a request's body up to 64 KiB.

### Writes

**A write is refused, and changes nothing, if its rebuild is too large.** That applies to late reports and withdrawals, as well as to new changes and corrections. Past about a second of CPU time, the reply is 422 `over_cpu`. Its message names a limit of 250 ms, though it comes after about a second. Past 256 MiB of memory, the reply is 413.

That's enough to rebuild a chain of about 50,000 changes with ten years each, or fewer if they have more parties or years. How many varies with the write, the machine and its load. With ten years of figures and repeated sales among the same 5,000 owners, a late report has been refused after 14 sales, and a correction of the first sale after 20 to 25. Such a write can't be made until later sales are withdrawn.

### Experience

**An experience query gets 422, with `query_too_large`, if its answer would be over 256 MiB,** or if it needs more than 10 seconds of CPU time. Each year of each `inherited` item takes 40 to 70 bytes, so the limit is about 4 to 6 million of them. An entity that has inherited 300 years 10,000 times, at 50.00 / 9.00 a year, gets its 133 MB in under a second. At 21,000 times it's refused. The server needs twice an answer's size in free memory, and a query gets 503 or 507 if that's short.

### Sources and holders

A query for sources or holders replays just the changes that it depends on. **It gets 422, with `query_too_large`, if it needs more than 5 seconds of CPU time or 256 MiB,** or if a total would pass 92 quadrillion dollars. With ten years for each business, a buyer of 2,000, a 2,000-way split and a chain of 200 resales each take about a tenth of a second or less. The limit is reached at 2 to 3 million ids in an answer's `through` lists, or where a sale's parties times its seller's sources come to about 2 million. So if that buyer of 2,000 is itself split 2,000 ways, a query that depends on the split is refused.

## The code

src/state.stet has the stored data, and src/state_rules.stet has the rules on every write. The `_routes` files have the API. src/refusals.stet says why a write is refused and in what order, using the searches in src/conflicts.stet.

src/ownership.stet defines a change, src/transfer.stet has what each rule does, and src/carried.stet finds what an entity carries. At the end of a write, src/edits.stet finds what it changed, and src/ledger.stet replays the changes that this affects. src/built.stet defines a right ledger, and src/proofs/ has the lemmas.

src/queries.stet reads a query and runs it under its limits. src/experience_answer.stet answers for experience, and src/lineage.stet for sources and holders. For those two, src/history.stet finds the changes that a query depends on, and src/spread.stet replays them for one figure at a time. src/pool.stet has the rule for drawing cents, and src/trails.stet keeps track of `through`.

`stet prove` proves the claims, and `stet test --scripts` runs the tests, including the scripts in test/ that call the built server.
