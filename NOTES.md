# Notes

## Rules that must always hold
1. The count is never more than the animals that could have left the fragments. So fragments that
   could come from one bone, or one body, are never taken as proof of two animals.
2. Adding a find never lowers the count. Correcting or removing a record can, and so can editing a
   template.
3. A count is made from the present records, and never from a past one. Combined areas are recounted
   from their fragments, and a fragment counts once however many of the areas it lies in.
4. The fragments listed with a count are enough by themselves to establish it.
5. No present record names a bone, side, zone or stage that its species' template lacks, even after
   the template has been edited. A past record may, and never blocks an edit.
6. Only curators change templates, and a volunteer can't change anyone else's record.
7. A find that was acknowledged is never lost. It stays a present record, with its label, its author and
   its first time, until someone removes it. No two present records in a dig have the same label.
8. A report, its fragments and its templates never change or go away, whatever happens later, and
   recounting those fragments with those templates gives its count.
9. History only grows, by one entry for each accepted change, even one that leaves the record as it was.
   A label's last entry always matches its present record, or its absence.
10. An accepted restore leaves the label with exactly the record that the version shows, and touches no
    other label.
11. A refused request changes nothing, and adds nothing to the history.
12. Only the admin named at this start can change another admin's role, and nobody changes their own.
13. Of several different edits of a template sent with the same `ETag`, at most one changes it.

## Other rules

### Names and places
- A name has 1 to 64 lower-case letters, digits and hyphens. A path with any other name gets 404.
- A label has 1 to 64 letters, digits, hyphens and dots, and doesn't start with a dot. It's kept in
  upper case, so "hc-1" is "HC-1".
- A square is a column from A to ZZZ and a row from 0 to 99999. "b07" is "B7", and AA follows Z.
- A depth is whole centimeters below the dig's datum, within 10 km, and is negative above it.
- An area with no `to` is one square, and a depth that it leaves out is no limit.

### Templates
- Ages belong to a species and stages to a bone, so that a femur's age can be compared with a jaw's.
- Templates are shared by all digs. A save gets 409 if it lacks something that a fragment names.
- A save can't say that its species is new. Of two curators who define one species at once, the later
  wins, and can tell only by getting 200 in place of 201.
- A template's `ETag` stays the same if it's saved unchanged, and is a new one if it's put back as it
  once was.
- `If-Match` may list several tags, or be `*` for any template. An empty, weak or unquoted one matches
  nothing. The 412 is `precondition_failed`, and comes after a 400 for the body. Without `If-Match`, no
  other `If-` header has any effect.
- A template that was replaced can only be read through a report that used it, and has no `ETag` there.

### Selections and counts
- A selection can't be edited. One that combines others copies their areas, and outlasts them.
- A fragment with no zones still shows one animal, and its stage still counts.
- Where different evidence gives the same count, the reply shows one, and a later find may change which.

### History and restores
- Of two people who correct one fragment at once, the later wins with no warning. Both are in its history.
- A repeat under the same `idempotency-key` adds no entry to the history.
- A fragment from before history was kept starts with one `recorded` entry, which has its author, its
  first time, and the record as it stood at the upgrade. A label removed before then has no history.
- Two records are of one find if they have the same `recorded_by` and `recorded_at`, to the millisecond.
  A restore replaces a record of the same find with no warning.
- A volunteer may restore their own version even if it was a curator who corrected or removed it.
- Like any write, a restore gets 401 without a sign-in, 403 from a `pending` account, and 413 for a body
  over 64 KiB. It gets 400 if the body has another field, or if `version` is missing or isn't a whole
  number, which has to fit in 64 bits and have no point or exponent, though a final `.0` is accepted.
  Then, in this order, it gets:
  1. 404 for an unknown dig, or a label with no history.
  2. 422 `unknown_version` for a version that the history lacks, such as 0 or -1.
  3. 422 `nothing_to_restore` for a removal.
  4. 403 `not_yours` for a volunteer, if the version or the label's present record is someone else's.
  5. 422 `unknown_bone`, `unknown_side`, `unknown_zone` or `unknown_stage`, if the template now lacks it.
  6. 409 `label_taken` if the label holds another find, even for a curator.
  7. 409 if the label has no record now, and the server has its 500,000 fragments.
  8. 507 if the server's memory or disk is full, as for any write.

### Reports
- A new report is refused with 404 for its dig, then 409 for its name, and then 422 for its selection or
  its species. One of a species that has a template but no fragments counts 0.
- A repeat of a report's request under the same `idempotency-key` gets the first reply, or 409
  `already_done` if that was over 1 MiB.
- A report's changes compare whole records and whole templates. So putting zones or bones in another
  order is a change, and so is removing a label and recording it again, which gives it a new time. A
  record or a template that's put back as the report saw it isn't one.
- `revised` is in order of name. It never has a species of which the report counted no fragment, even if
  the report was of that species alone.

### Accounts
- An account can't be deleted.
- The named admin is the account that had the name in `ADMIN_NAME`, in either case, when the server
  started, for as long as it's an admin. It needn't have been made by that setting, and may become an
  admin after the start. If no account had the name, nobody can change an admin's role until a restart.
- There are no password resets. Whoever forgets theirs needs a new account, and a curator to correct
  their old records.
- There are no invitations. A curator knows a newcomer only by their name, which can imitate another
  with a letter from a different alphabet.
- Logging out ends only the token that it's sent with.
- Signing up, logging in and changing a password give `role` as a rank, from 0 (pending) to 3 (admin).

### Queries and pages
- Only a count, a list or a new report refuses a name in its query. Every other route ignores its query,
  so reading a report with `?species=cat` gives the whole report.
- A name in a query that's refused gets its 400 after any 401 or 403, and before a 404 for a dig or a
  selection that doesn't exist. The message and `field` give the first such name.
- A count gets 400 if it's given `species` twice.
- A page has up to 100 items, and fewer if they're large. `limit` may be 1 to 1,000, and any other gets
  400, as does an empty one. A `from` that's empty, or isn't from that list, gets the first page.

### Sizes
- A template has up to 12 ages and 400 bones. A bone has 1 to 32 zones, up to 16 stages, and up to
  1,000 on a side.
- A selection has 1 to 1,000 areas, a dig up to 10,000 selections and 1,000 reports, and a server up
  to 500,000 present fragments. One more selection, report or fragment gets 409.
- There are no quotas. One volunteer can use up the server's fragments, or a dig's selections, which
  can take over 500 MB, or fill the server's memory with history.
