# Skeleton templates and counts

Bones in a tar pit are so jumbled that nobody can count the animals directly. This HTTP service works
out how many there must have been at least, which is called the minimum number of individuals.

Curators define each species' skeleton in a template, and volunteers record fragments by grid square and
depth. The service then counts any selection of the dig, and lists the fragments that establish the
count. A curator can keep a count as a report, which stays checkable however the records change.

## Starting the server

    stet build
    ADMIN_NAME=boss ADMIN_PASSWORD='a long password' tmp/main

That makes the admin's account the first time. The server listens on `HOST` and `PORT`, which are
127.0.0.1 and 8080 unless you set them. It keeps its data in the folder that `DATA` names, or else in data/.

## A first count

Run the examples on this page in order, in a second shell. They need curl 7.84 or later.

**1. Log in, and let a volunteer join.** Anyone may make an account, but it's `pending`, and sees and
changes nothing, until a curator or an admin gives it a role. The functions `boss` and `ann` send a
request as that person.

```sh
URL=http://127.0.0.1:8080
field() { sed "s/.*\"$1\":\"\([^\"]*\)\".*/\1/"; }
api() { token=$1 route=$2; shift 2; curl -s -w '\n' -H "Authorization: Bearer $token" "$URL$route" "$@"; }

BOSS=$(curl -s $URL/login --json '{"name": "boss", "password": "a long password"}')
ANN=$(curl -s $URL/join --json '{"name": "ann", "password": "another long password"}')
boss() { api "$(echo "$BOSS" | field token)" "$@"; }
ann() { api "$(echo "$ANN" | field token)" "$@"; }

boss "/members/$(echo "$ANN" | field id)/role" -X PUT --json '{"role": "volunteer"}'
```

A curator can also look up a newcomer's `id` in `/members`.

**2. Define a skeleton, and open a dig.** A template lists the species' ages from youngest to oldest. For
each bone, it gives how many a body has on each side, the bone's zones, and the stages that show its age.

```sh
boss /templates/dire-wolf -X PUT --json '{"ages": ["pup", "yearling", "adult"], "bones": [
  {"name": "femur", "left": 1, "right": 1, "zones": ["head", "shaft", "knee"], "stages": [
    {"name": "head-unfused", "youngest": "pup", "oldest": "pup"},
    {"name": "head-fused", "youngest": "yearling", "oldest": "adult"},
    {"name": "knee-unfused", "youngest": "pup", "oldest": "yearling"},
    {"name": "knee-fused", "youngest": "adult", "oldest": "adult"}]},
  {"name": "atlas", "midline": 1, "zones": ["dorsal-arch", "left-wing", "right-wing"]}]}'
boss /digs --json '{"name": "pit-91"}'
```

A zone has to be one place on a bone. If the atlas had a single zone "wing", its two wings would count
as two animals.

A stage's ages have to take in every animal that could show it, so check the ones here against your own
references. If a bone's ends fuse at different ages, give each end its own stages, as this femur does.
Otherwise two pieces of one bone could look too far apart in age.

**3. Record the finds.** List a zone only if more than half of it is there, or two pieces of one bone
could both have it. The service can't check that, so tell your volunteers. Leave out a `stage` or a
`side` (`left`, `right` or `midline`) that you can't tell.

```sh
ann /digs/pit-91/fragments --json '{"label": "HC-1", "square": "B7", "depth_cm": 120,
  "species": "dire-wolf", "bone": "femur", "side": "left", "zones": ["head"], "stage": "head-fused"}'
ann /digs/pit-91/fragments --json '{"label": "HC-2", "square": "C7", "depth_cm": 135,
  "species": "dire-wolf", "bone": "femur", "side": "left", "zones": ["head", "shaft"], "stage": "head-fused"}'
ann /digs/pit-91/fragments --json '{"label": "HC-3", "square": "C8", "depth_cm": 140,
  "species": "dire-wolf", "bone": "femur", "side": "right", "zones": ["head"], "stage": "head-unfused"}'
ann /digs/pit-91/fragments --json '{"label": "HC-4", "square": "C8", "depth_cm": 145,
  "species": "dire-wolf", "bone": "femur", "zones": ["knee"], "stage": "knee-unfused"}'
```

**4. Save a selection, and count it.**

```sh
ann /digs/pit-91/selections --json '{"name": "north", "areas": [
  {"from": "A5", "to": "D9", "min_depth_cm": 100, "max_depth_cm": 150}]}'
ann /digs/pit-91/selections/north/count
```

```json
{"animals": 3, "fragment_count": 4, "species": [
  {"species": "dire-wolf", "animals": 3, "fragment_count": 4, "evidence": [
    {"animals": 1, "youngest": "pup", "oldest": "pup", "fragments": ["HC-3"]},
    {"animals": 2, "youngest": "yearling", "oldest": "adult",
     "repeated": {"bone": "femur", "zone": "head", "side": "left", "per_body": 1},
     "fragments": ["HC-1", "HC-2"]}]}]}
```

HC-1 and HC-2 both have the head of a left femur, so they're from two animals. HC-3 is from a third,
since it's too young to be from either. HC-4 adds none, since it could be part of the same bone as HC-1.

## How it counts

Within a span of ages, the fragments that share a zone are divided by how many a body has, and rounded
up. That's done for each side, and for all sides together. Spans that don't overlap are different
animals, so they're added, and the count is the largest such sum.

The count is a lower bound, and it can miss animals. Take three pieces of left femur: a pup's head, an
adult's shaft, and one with both zones and no stage. They need three animals, and count as two. So do
three pieces that overlap in pairs, with no zone in all three.

## Publishing a count

To publish a count, keep it as a report. Its changes then show what has happened to its fragments since.

```sh
boss /digs/pit-91/reports --json '{"name": "season-1", "selection": "north"}'
ann /digs/pit-91/fragments/HC-3 -X DELETE
ann /digs/pit-91/reports/season-1/changes
```

A report is `{name, selection, areas, species, kept_by, kept_at, count}`, and it outlasts its selection.
It can't be edited or withdrawn, since a paper may cite it, so keep a later count under a new name.

Its changes are `{label, then, now}`, for each label whose record differs from what it was, if either
record is within the report's areas and species. Each page of them also has `revised`, which names the
species in its count whose template now differs from the one that it used.

## Undoing a mistake

Each accepted change adds `{version, action, by, by_name, at, fragment}` to its label's history. The
action is `recorded`, `corrected`, `removed` or `restored`, and `fragment` is the record just afterward,
or null. History outlasts a removal, and goes on if the label is used again. To undo a mistake, restore
an earlier version.

```sh
ann /digs/pit-91/fragments/HC-3/history
ann /digs/pit-91/fragments/HC-3/restore --json '{"version": 1}'
```

The label gets that version's record, with its author and its first time. If the label now holds another
find, that one has to be removed first. The version also has to fit the template as it is today, and a
volunteer may restore only a record of their own. NOTES.md lists every refusal.

## Editing a template

A save replaces the whole template. So that it can't wipe out another curator's work, send the `ETag`
that you read, with its quotes, as `If-Match`. This adds a zone to the atlas.

```sh
TAG=$(boss /templates/dire-wolf -o dire-wolf.json -w '%header{etag}')
sed 's/"dorsal-arch"/"dorsal-arch", "ventral-arch"/' dire-wolf.json |
  boss /templates/dire-wolf -X PUT -H "If-Match: ${TAG:?}" --json @-
```

If the template has changed since you read it, that gets 412 and saves nothing. Read it again, and make
your edit to what's there now. A save's reply has the new `ETag`. **Without `If-Match`, the last save
wins.**

## Routes

Each role may do all that those above it in this table may.

| Role | Route | Notes |
|-|-|-|
| Anyone | `POST /join`, `POST /login` | They take `{name, password}`, and return a bearer `token`. |
| | `GET /healthz` | |
| `pending` | `POST /logout`, `PUT /me/password` | The second takes `{password, new_password}`. |
| `volunteer` | `GET /templates`, `GET /templates/:species`, `GET /digs` | |
| | `GET`, `POST /digs/:dig/fragments` | |
| | `GET`, `PUT`, `DELETE /digs/:dig/fragments/:label` | Volunteers change only their own. `PUT` takes no `label`. |
| | `GET /digs/:dig/fragments/:label/history` | The oldest entry comes first. |
| | `POST /digs/:dig/fragments/:label/restore` | It takes `{version}`. |
| | `GET`, `POST /digs/:dig/selections` | `POST` takes `{name, areas, combines}`, where `combines` names other selections. |
| | `GET`, `DELETE /digs/:dig/selections/:name` | Volunteers remove only their own. |
| | `GET /digs/:dig/selections/:name/fragments` | |
| | `GET /digs/:dig/selections/:name/count` | With `?species=`, it counts just that one. |
| | `GET /digs/:dig/reports`, `GET /digs/:dig/reports/:name` | The list has `animals` in place of `count` and `areas`. |
| | `GET /digs/:dig/reports/:name/fragments` | It lists all that were counted, as they were then. |
| | `GET /digs/:dig/reports/:name/templates/:species` | It gives the template that the report used. |
| | `GET /digs/:dig/reports/:name/changes` | |
| `curator` | `PUT /templates/:species`, `POST /digs` | Curators may also change anyone's fragment, or remove any selection. |
| | `POST /digs/:dig/reports` | It takes `{name, selection}`, and `species` to count just one. |
| | `GET /members`, `PUT /members/:id/role` | They may give a `{role}` up to their own, to someone whom they outrank. |
| `admin` | | Admins outrank curators. The one named by `ADMIN_NAME` may also give any other admin any role. |

A list is `{items, next}`, and takes `?limit=` and `?from=NEXT`. It goes on until `next` is null, even
after a short page. A count takes only `?species=`, and keeping a report takes no query. A list, a count
or a new report gets 400 for any other name in its query, and so does an empty `species`.

An error is `{error, message}`. A find gets 422 if its template lacks its bone, side, zone or stage, and
409 if its label is taken. NOTES.md has the finer rules and the limits.

## What's proved, and what's tested

The proofs take the store's word for what its tables do. They don't cover time or memory, and only a
count is proved not to stop on an internal error. A request that stops gets an error, and never a
partial answer.

These are proved of the count of any selection:
- It's given each of the dig's fragments that lies in one of the selection's areas, once, and no
  others. With `?species=`, it's given just those of that species.
- An area has the squares between its corners and the depths between its limits, edges included. A
  combined selection has the places of its parts, and no others.
- Each species' count is the largest sum that repeated zones and separate ages support, and the total
  adds each species once.
- The total is never more than any set of animals that could have left the fragments. So two pieces
  that could be one bone never count as two animals. That rests on the templates and the records being
  true, as "A first count" describes, and on no piece being recorded under two labels. The
  service can't check either.
- With the same templates, more fragments never give a lower total, whether they come from a new find
  or from more areas.
- Each group of evidence lists different fragments of the selection. All have the bone, zone and side
  that it names and lie within its ages, and there are enough to need that many animals. The groups'
  ages are apart, and their animals add up to the species' count.
- Whatever the routes have stored can be counted, unless one of the store's checks on itself fails.

These are proved for every route, and are also checked on each change before it's saved:
- Only a curator changes a template or opens a dig, and neither is ever removed.
- Only its author or a curator changes a fragment or a selection. A fragment keeps its author and its
  time until it's removed, even through a restore.
- A fragment is saved only if its template has its bone, side, zones and stage.
- Each change to a fragment is saved with who made it, when, and the record that it replaced. A template
  that's replaced is kept too. None of that history is ever edited or removed.
- Only a curator keeps a report, and its saved count, areas and species never change or go away.

These are proved for every route, starting from an empty server. The server doesn't check them of data
that it opens, such as an earlier build's.
- Every present fragment fits its template. An edited template passes its check just when all of that
  species' present fragments fit it.
- The saved history holds the records and templates of each earlier moment, and no later change alters
  them. A report's fragments and templates are looked up there.

These are proved of a find and of a restore, on a server that has room:
- A find passes its checks just when its dig exists, it fits its template, and its label is free.
- A restore looks up a record for the version. It passes its checks just when there is one, the dig
  exists, the record fits its template, the caller may change it, and any present record has the same
  author and time.
- An accepted restore leaves the label with exactly that record and one more history entry, and changes
  no other label. A refused one changes nothing.

The limits on the number of fragments, selections and reports aren't proved, but they're checked on each
change. So is the rule that a report isn't of a future moment.

The rest is only tested:
- **It isn't proved that the past is looked up rightly.** Only tests show that a restore finds the version
  that you named, and that a report gives the fragments and templates that it counted, and the right
  changes and `revised`. The same goes for a history's versions, actions, names and records, and for its
  last entry showing the present record.
- **It isn't proved that a report saves the right count,** which is that of its selection and species,
  and the one that a recount of its fragments with its templates would give.
- Tests check that a valid request is accepted, and which error a refused one gets.
- They check that a template, find, correction or selection is stored as it was sent, and that a request
  goes to the dig, label or selection that it names.
- They cover reading requests and writing replies. That includes reading a square such as "B7", treating
  a label the same in upper and lower case, the names in a query, and the pages of a list.
- They cover signing in, giving roles, and who may read. That includes who may change an admin's role.
- They check a template's `ETag`, and that at most one edit sent with it is saved.
- They send simultaneous requests, and check that an acknowledged find, correction, restore or report
  survives crashes and disk faults.
- test/upgrade.py opens earlier builds' data, and test/readme.py runs the examples on this page.

Random runs of requests are compared with a plain model of the service, and the count with a model
that tries every way of rebuilding bodies. test/largest.py sends the largest requests to the built
server and counts 150 species that have the largest template, and test/large_reports.py keeps a report
in which every fragment is evidence. slow/full-dig.sh runs both on a server that's filled to its limit.

## Upgrading

Data from earlier builds opens as it is. Once this build has changed a fragment or a template, or kept a
report, an earlier build may not open the data, so back it up first if you may go back.

## If an admin's account is stolen

Only the admin whom `ADMIN_NAME` names at this start can change another admin's role, and nobody can
change their own. **Naming an existing account doesn't make it an admin, or reset its password.** So if
the named admin's account is the stolen one, or you can't log in to it:

1. Restart with a new `ADMIN_PASSWORD`, and an `ADMIN_NAME` that no account has. Choose one that the
   thief can't have guessed, since they may have made admins of their own.
2. Log in with those, setting `BOSS` as in the first example, and check that the reply's `role` is 3. If you
   can't, the name was taken or one of them was refused, so restart at once with others.
3. Find the stolen account's `id` with `boss /members`, and shut it out. Its records stay.

       boss /members/ID/role -X PUT --json '{"role": "pending"}'

4. Do the same for any account that the thief gave a role to. They can go on doing that until the last
   of theirs is `pending`, so read every page of `/members` again until all of it is right.
5. Keep the new `ADMIN_NAME` for later starts. Never give the stolen account a role again, since the thief
   still has its password.

For any other admin, the named one only needs steps 3 and 4.

## Limits of a large dig

**A single huge count can time out, even on an idle server.** A count gets 504 after 30 s. That happened
to one count of 499,600 fragments of 1,249 species, each with 400 bones of 32 zones. Smaller counts can
time out too, if several run at once. In such a dig, count each species separately, with `?species=`.

**History is kept in memory, and can fill it.** Each change adds about 200 bytes and the record or
template that it replaced, so a removal makes no room. At three quarters of the memory limit
(`STET_MEMORY`, or else the machine's), a write that adds data gets 507, though a fragment can still be
removed. Close to that point, a write can also get 500 `unsure`, so check whether it was saved.

**A count can get 503 when memory is nearly full,** even after a restart. Give the server more memory.
With 150 of the largest templates and 500,000 of the largest fragments, it took 2.2 GB. A report takes
memory for its count and its areas, and none for its other fragments or its templates.

**A report's count can take up to 60,000,000 bytes as JSON.** A larger one gets 413 `report_too_large`,
and nothing is saved. 500,000 of the longest labels take 34 MB, so it also takes thousands of species
to reach that.

## Timings

Timings depend on the machine. These are from one with 4 cores, and another took nearly twice as long
over the first count below. A count takes longer the more different species, bones and zones it meets.
Each of these had 500,000 fragments in one selection.

| Fragments of | One count took |
|-|-|
| 1 species with the largest template | 5 to 6 s |
| 230 species, each with 200 bones of 12 zones | 3 to 6 s |
| 417 species, each with 400 bones of 32 zones | 17 s, or under 1 s with `?species=` |

Keeping a report takes about as long as its count, and has 60 s. Others go on recording while it's
counted, and wait only while it's saved, which took 0.5 s for one near the size limit. A page of its
fragments that has to pass over all 500,000 took 2 to 4 s. A page of its changes took 0.4 s, near the size
limit and with every template edited. A restore took under 10 ms in a history of 400,000 entries.
