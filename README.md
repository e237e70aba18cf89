# Skeleton templates and counts

An HTTP service for a dig whose bones are too jumbled to count. Curators define each species'
skeleton, and volunteers record fragments by grid square and depth. For any saved selection, it gives
the minimum number of individuals, and lists the fragments that establish it. A count can be kept as
a report, which stays checkable however the records change.

## Running it

    stet build
    ADMIN_NAME=boss ADMIN_PASSWORD='a long password' tmp/main

It listens on `HOST` and `PORT` (127.0.0.1 and 8080), and keeps its data in the folder `DATA` (data).
In another shell:

```sh
URL=http://127.0.0.1:8080
TOKEN=$(curl -s $URL/login --json '{"name": "boss", "password": "a long password"}' |
  sed 's/.*"token":"\([^"]*\)".*/\1/')
api() { path=$1; shift; curl -s -w '\n' -H "Authorization: Bearer $TOKEN" "$URL$path" "$@"; }

api /templates/dire-wolf -X PUT --json '{"ages": ["pup", "yearling", "adult"], "bones": [
  {"name": "femur", "left": 1, "right": 1, "zones": ["head", "shaft", "knee"], "stages": [
    {"name": "unfused", "youngest": "pup", "oldest": "yearling"},
    {"name": "fused", "youngest": "adult", "oldest": "adult"}]},
  {"name": "atlas", "midline": 1, "zones": ["dorsal-arch", "left-wing", "right-wing"]}]}'
api /digs --json '{"name": "pit-91"}'
api /digs/pit-91/fragments --json '{"label": "HC-1", "square": "B7", "depth_cm": 120,
  "species": "dire-wolf", "bone": "femur", "side": "left", "zones": ["head"], "stage": "fused"}'
api /digs/pit-91/fragments --json '{"label": "HC-2", "square": "C7", "depth_cm": 135,
  "species": "dire-wolf", "bone": "femur", "side": "left", "zones": ["head", "shaft"], "stage": "fused"}'
api /digs/pit-91/fragments --json '{"label": "HC-3", "square": "C8", "depth_cm": 140,
  "species": "dire-wolf", "bone": "femur", "zones": ["knee"], "stage": "unfused"}'
api /digs/pit-91/selections --json '{"name": "north", "areas": [
  {"from": "A5", "to": "D9", "min_depth_cm": 100, "max_depth_cm": 150}]}'
api /digs/pit-91/selections/north/count
```

Two adults have the same zone of a left femur, and a third animal is too young to be either:

```json
{"animals": 3, "fragment_count": 3, "species": [
  {"species": "dire-wolf", "animals": 3, "fragment_count": 3, "evidence": [
    {"animals": 1, "youngest": "pup", "oldest": "yearling", "fragments": ["HC-3"]},
    {"animals": 2, "youngest": "adult", "oldest": "adult",
     "repeated": {"bone": "femur", "zone": "head", "side": "left", "per_body": 1},
     "fragments": ["HC-1", "HC-2"]}]}]}
```

## Recording and counting

**A zone is one place on a bone.** If an atlas had a single zone "wing", its two wings would count as
two animals. **A stage's ages have to take in every animal that could show it.** If a bone's ends
fuse at different ages, give each end its own stages, or two pieces of one bone could look too far
apart in age.

**List a zone only if more than half of it is there.** Otherwise two pieces of one bone could both
have it. Leave out a `side` (`left`, `right` or `midline`) or a `stage` that you can't tell.

Within a span of ages, the fragments that share a zone are divided by how many a body has, and rounded
up. That's done for each side, and for all sides together. Spans that don't overlap are different
animals, so they're added, and the count is the largest such sum. It's a lower bound, and isn't always
the tightest: three pieces that overlap in pairs, with no zone in all three, count as two.

## Revising a template

A save replaces the whole template. So that it can't wipe out another curator's work, send the `ETag` that
you read, with its quotes, as `If-Match`:

```sh
TAG=$(api /templates/dire-wolf -o dire-wolf.json -w '%header{etag}')
# Edit dire-wolf.json, and then:
api /templates/dire-wolf -X PUT -H "If-Match: ${TAG:?}" --json @dire-wolf.json
```

If the template has changed since, that gets 412 and saves nothing. Read it again, and make your edit to
what's there now. A save's reply has the new `ETag`. **Without `If-Match`, the last save wins.**

## History and reports

Each accepted change adds `{version, action, by, by_name, at, fragment}` to its label's history. The
action is `recorded`, `corrected`, `removed` or `restored`, and `fragment` is the record just afterward,
or null. History outlasts a removal, and goes on if the label is used again. To publish a count, keep it
as a report:

```sh
api /digs/pit-91/reports --json '{"name": "season-1", "selection": "north"}'
api /digs/pit-91/fragments/HC-3 -X DELETE
api /digs/pit-91/fragments/HC-3/history
api /digs/pit-91/reports/season-1/changes
```

A report is `{name, selection, areas, species, kept_by, kept_at, count}`. It can't be edited or removed,
and it outlasts its selection. Its changes are `{label, then, now}`, for each label whose record differs
from what it was, if either record is within the report's areas and species. Each page of them also has
`revised`, which names the species in its count whose template now differs from the one that it used.

**A report's count can take up to 60,000,000 bytes as JSON.** A larger one gets 413 `report_too_large`,
and nothing is saved. 500,000 of the longest labels take 34 MB, so it also takes thousands of species
to reach that.

To undo a mistake, restore a version from the label's history:

```sh
api /digs/pit-91/fragments/HC-3/restore --json '{"version": 1}'
```

The label gets that version's record, with its author and its first time. **While the label holds another
find, a restore gets 409 `label_taken`,** so that find has to be removed first. **The version has to fit
the template as it is today,** or it gets 422 as a find would. A volunteer may restore only a record of
their own. NOTES.md lists every refusal.

Data from earlier builds opens as it is. Once this build has changed a fragment or a template, or kept a
report, an earlier build may not open the data, so back it up first if you may go back.

## If an admin's account is stolen

Only the admin whom `ADMIN_NAME` names at this start can change another admin's role, and nobody can
change their own. **Naming an existing account doesn't make it an admin, or reset its password.** So if
the named admin's account is the stolen one, or you can't log in to it:

1. Restart with a new `ADMIN_PASSWORD`, and an `ADMIN_NAME` that no account has. Choose one that the
   thief can't have guessed, since they may have made admins of their own.
2. Log in with those for a new `TOKEN`, and check that the reply's `role` is 3. If you can't, the name was
   taken or one of them was refused, so restart at once with others.
3. Find the stolen account's `id` with `api /members`, and shut it out. Its records stay.

       api /members/ID/role -X PUT --json '{"role": "pending"}'

4. Do the same for any account that the thief gave a role to. They can go on doing that until the last
   of theirs is `pending`, so read every page of `/members` again until all of it is right.
5. Keep the new `ADMIN_NAME` for later starts. Never give the stolen account a role again, since the thief
   still has its password.

For any other admin, the named one only needs steps 3 and 4.

## Routes

Each role may do all that those above it may. A new account is `pending` until it's given a role.

| Role | Route | |
|-|-|-|
| Anyone | `POST /join`, `POST /login` | `{name, password}`, which returns a bearer `token` |
| | `GET /healthz` | |
| `pending` | `POST /logout`, `PUT /me/password` | The second takes `{password, new_password}` |
| `volunteer` | `GET /templates`, `GET /templates/:species`, `GET /digs` | |
| | `GET`, `POST /digs/:dig/fragments` | |
| | `GET`, `PUT`, `DELETE /digs/:dig/fragments/:label` | Changes only their own. `PUT` takes no `label` |
| | `GET /digs/:dig/fragments/:label/history` | Oldest first |
| | `POST /digs/:dig/fragments/:label/restore` | `{version}`. Restores only their own |
| | `GET`, `POST /digs/:dig/selections` | `{name, areas, combines}`, where `combines` names other selections |
| | `GET`, `DELETE /digs/:dig/selections/:name` | Removes only their own |
| | `GET /digs/:dig/selections/:name/fragments` | |
| | `GET /digs/:dig/selections/:name/count` | `?species=` counts just one |
| | `GET /digs/:dig/reports`, `GET /digs/:dig/reports/:name` | The list has `animals` in place of `count` and `areas` |
| | `GET /digs/:dig/reports/:name/fragments` | All that it counted, as they were then |
| | `GET /digs/:dig/reports/:name/templates/:species` | The template that it used |
| | `GET /digs/:dig/reports/:name/changes` | |
| `curator` | `PUT /templates/:species`, `POST /digs` | They may also change anyone's fragment, or remove any selection |
| | `POST /digs/:dig/reports` | `{name, selection}`, and `species` to count just one |
| | `GET /members`, `PUT /members/:id/role` | `{role}`, up to their own, for someone whom they outrank |
| `admin` | | Outranks curators. The one named by `ADMIN_NAME` may also give any other admin any role |

A list is `{items, next}`, and takes `?limit=` and `?from=NEXT`. It goes on until `next` is null, even
after a short page. A count takes only `?species=`, and keeping a report takes no query. A list, a count
or a new report gets 400 for any other name in its query, and so does an empty `species`.

An error is `{error, message}`. A find gets 422 if its template lacks its bone, side, zone or stage, and
409 if its label is taken. NOTES.md has the finer rules and the limits.

## What's proved, and what's tested

The proofs take the store's word for what its tables do. They don't cover time or memory, and only a
count is proved not to stop on an internal error. A request that stops gets an error, and never a
partial answer.

Proved of the count of any selection:
- It's given each of the dig's fragments that lies in one of the selection's areas, once, and no
  others. With `?species=`, it's given just those of that species.
- An area has the squares between its corners and the depths between its limits, edges included. A
  combined selection has the places of its parts, and no others.
- Each species' count is the largest sum that repeated zones and separate ages support, and the total
  adds each species once.
- The total is never more than any set of animals that could have left the fragments. So two pieces
  that could be one bone never count as two animals. That rests on the templates and the records being
  true, as "Recording and counting" describes, and on no piece being recorded under two labels. The
  service can't check either.
- With the same templates, more fragments never give a lower total, whether they come from a new find
  or from more areas.
- Each group of evidence lists different fragments of the selection. All have the bone, zone and side
  that it names and lie within its ages, and there are enough to need that many animals. The groups'
  ages are apart, and their animals add up to the species' count.
- Whatever the routes have stored can be counted, unless one of the store's checks on itself fails.

Proved for every route, and also checked on each change before it's saved:
- Only a curator changes a template or opens a dig, and neither is ever removed.
- Only its author or a curator changes a fragment or a selection. A fragment keeps its author and its
  time until it's removed, even through a restore.
- A fragment is saved only if its template has its bone, side, zones and stage.
- Each change to a fragment is saved with who made it, when, and the record that it replaced. A template
  that's replaced is kept too. None of that history is ever edited or removed.
- Only a curator keeps a report, and its saved count, areas and species never change or go away.

Proved for every route, starting from an empty server. The server doesn't check these of data that it
opens, such as an earlier build's:
- Every present fragment fits its template. A revised template passes its check just when all of that
  species' present fragments fit it.
- The saved history holds the records and templates of each earlier moment, and no later change alters
  them. A report's fragments and templates are looked up there.

Proved of a find and of a restore, on a server that has room:
- A find passes its checks just when its dig exists, it fits its template, and its label is free.
- A restore looks up a record for the version. It passes its checks just when there is one, the dig
  exists, the record fits its template, the caller may change it, and any present record has the same
  author and time.
- An accepted restore leaves the label with exactly that record and one more history entry, and changes
  no other label. A refused one changes nothing.

Only checked on each change: the limits on the number of fragments, selections and reports, and that a
report isn't of a future moment.

Only tested:
- **Looking up the past.** So it isn't proved that a restore finds the version that you named, or that a
  report shows the fragments and templates that it counted, or the right changes and `revised`.
  Nor are a history's versions, actions, names and records, or that its last entry shows the present
  record.
- **That a report saves the right count:** that of its selection and species, which a recount of its
  fragments with its templates would give.
- That a valid request is accepted, and which error a refused one gets.
- That a template, find, correction or selection is stored as it was sent, and that a request goes to
  the dig, label or selection that it names.
- Reading requests and writing replies. That includes reading a square such as "B7", treating a label
  the same in upper and lower case, the names in a query, and the pages of a list.
- Signing in, giving roles, and who may read. That includes who may change an admin's role.
- A template's `ETag`, and that at most one revision sent with it is saved.
- Simultaneous requests, and that an acknowledged find, correction, restore or report survives crashes
  and disk faults.
- Opening an earlier build's data, as test/upgrade.py does.

Random runs of requests are compared with a plain model of the service, and the count with a model
that tries every way of rebuilding bodies. test/largest.py sends the largest requests to the built
server and counts 150 species that have the largest template, and test/large_reports.py keeps a report
in which every fragment is evidence. slow/full-dig.sh runs both on a server that's filled to its limit.

## A full server

With those templates and 500,000 of the largest fragments, it took 2.2 GB of memory. A count takes
longer the more different species, bones and zones it meets. These are for 500,000 fragments in one
selection, on 4 cores:

| Fragments of | One count took |
|-|-|
| 1 species with the largest template | 5 to 6 s |
| 230 species, each with 200 bones of 12 zones | 3 to 6 s |
| 417 species, each with 400 bones of 32 zones | 17 s, or under 1 s with `?species=` |

**A single huge count can time out, even on an idle server.** A count gets 504 after 30 s. That happened to
one count of 499,600 fragments of 1,249 species, each with 400 bones of 32 zones. It also happened to most
counts of the table's last kind when six ran at once. In such a dig, count each species separately.

**A count can get 503 when memory is nearly full,** even after a restart. Give the server more memory.

Keeping a report takes about as long as its count, and has 60 s. Others go on recording while it's
counted, and wait only while it's saved, which took 0.5 s for one near the size limit. A report takes
memory for its count and its areas, and none for its other fragments or its templates. A page of its
fragments that has to pass over all 500,000 took 2 to 4 s. A page of its changes took 0.4 s, near the size
limit and with every template revised.

History is kept in memory. Each change adds about 200 bytes and the record or template that it replaced,
so a removal no longer makes room in memory. At three quarters of the memory limit (`STET_MEMORY`, or
the machine's), a write that adds data gets 507, though a fragment can still be removed. A restore took
under 10 ms in a history of 400,000 entries.
