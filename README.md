# Ownership Change Experience Transfer

An HTTP service that records who bought, merged, split or reopened a business, and works out whose payroll and loss experience each business carries on any date. NOTES.md has the rules, and the questions that the spec leaves open.

## Running it

    stet build
    export TOKEN=$(python3 -c 'import secrets; print(secrets.token_hex(16))')
    ANALYST_TOKENS=ann:$TOKEN tmp/main &

`ANALYST_TOKENS` is a list of `name:token` pairs, separated by commas. It listens on `HOST` (127.0.0.1) and `PORT` (8080), and keeps its data in the folder `DATA` (data). If it's called by a domain name, put that in `HOSTS`.

Record that Bolt bought Acme, and ask what Bolt carries:

    api() { route=$1; shift; curl -s "127.0.0.1:8080$route" -H "Authorization: Bearer $TOKEN" "$@"; echo; }

    api /entities/acme -X PUT --json '{"name": "Acme Tools"}'
    api /entities/bolt -X PUT --json '{"name": "Bolt Holdings"}'
    api /entities/acme/years/2023 -X PUT --json '{"payroll": 500000, "losses": 12000.50}'
    api /changes --json '{"date": "2024-07-01", "rule": "acquisition", "predecessor": "acme", "successor": "bolt"}'
    api '/entities/bolt/experience?as_of=2024-07-01'

```json
{"entity": "bolt", "as_of": "2024-07-01",
 "carried": [{"year": 2023, "payroll": 500000.00, "losses": 12000.50}],
 "inherited": [{"change": "…", "date": "2024-07-01", "rule": "acquisition", "predecessors": ["acme"],
                "years": [{"year": 2023, "payroll": 500000.00, "losses": 12000.50}]}]}
```

`carried` is the entity's own years that have begun, plus what it has inherited, less what it has passed on or dropped. `inherited` says what each change gave it.

## Routes

| Route | What it does |
|-|-|
| `PUT /entities/:id` | Registers or renames an entity. An id is 1 to 64 of a-z, 0-9, - and _ |
| `GET /entities`, `GET /entities/:id` | Shows entities with their own years |
| `PUT`, `DELETE /entities/:id/years/:year` | Reports or removes one of its own years, from 1900 to 2199 |
| `GET /entities/:id/experience?as_of=DATE` | Shows its experience on that date, or else today in UTC |
| `POST /changes` | Records a change, and returns it with its `id` |
| `GET /changes`, `GET /changes/:id` | Shows changes, in the order that they take effect |
| `PUT`, `DELETE /changes/:id` | Corrects a change by replacing it, or withdraws it |
| `GET /healthz` | Says whether it's serving. Only this route needs no token |

A list takes `limit` (50, and at most 200) and `from`, which is the `next` of the page before. A write that repeats an `idempotency-key` header is done only once.

A change has a `date`, a `rule` and that rule's fields:

| `rule` | Fields | What's inherited |
|-|-|-|
| `acquisition` | `predecessor`, `successor` | All of the predecessor's experience |
| `merger` | `predecessors` (two or more), `successor` | The sum of theirs. If one of the merging businesses survives, it's the successor and not a predecessor |
| `partial_sale` | `predecessor`, `shares`, as in `{"acme": 62.5, "bolt": 37.5}` | Each successor's percentage, of up to two decimals. They have to add up to 100, so a seller lists itself for the share that it keeps |
| `new_start` | `predecessor`, `successor` | Nothing. The predecessor's experience is dropped |

A predecessor ends on the change's date, unless it keeps a share. A write that would contradict the records gets 409, with the `entity` at fault and one of these as its `error`:

- `unknown_entity`: it isn't registered.
- `change_after_end`: it would take part in a change after it ends, as by being sold twice.
- `year_after_end`: it would have figures for a year that begins on or after the day that it ends.

Every write rebuilds the successors that it affects, in the same transaction, and then logs each entity that it rebuilt, as in `info: rebuilt entity=bolt cause=corrected change=…`. A crash just after the save can lose those lines.

It holds up to 500,000 entities, a reported figure can be up to 100 billion, and a request's body up to 64 KiB. A write that needs more than about a second of CPU time, or 256 MiB, is refused and changes nothing. That's enough to rebuild a chain of about 50,000 changes with ten years each.

## What's proved and what's tested

**Proved** for any one change, given what its parties carry just before it, for each year's payroll and losses:
- After an acquisition or a merger, the successor inherits exactly the sum of its predecessors'.
- After a new start, it inherits nothing.
- After a partial sale, each successor inherits its stated share, to within less than a cent.
- Together the parties carry exactly as much afterward as before, apart from what a new start drops. So the change counts nothing twice.

Finding what the parties carry before a change, and putting the result in the ledger and in a response, are only tested. So is the rest:
- Random changes, corrections and reports give the same figures and refusals as a plain model, on every date that it has and after a restart.
- For every rule, a correction is made whole or not at all, and kept if it was acknowledged, through a simulated SIGTERM, crash, power failure, full disk or failed sync.
- Writes that race, the log's lines, and the need for a token.
- The built server handles a chain of 500 sales and a 5,000-way split and merger.

**Checked at run time:** every write is checked for the three conflicts above, and a sum that overflowed would fail the request, though the limits leave no way to reach that. At each start the server replays every stored change, and mends and logs any experience that comes out differently.

## The code

src/transfer.stet has what each rule does, with its claims, and src/ledger.stet replays the changes in order. src/state.stet has the stored data, and the `_routes` files have the API.
