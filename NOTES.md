# Notes

## Open questions about the spec
- **Do age stages belong to a bone or to the species?** Both, here. A template lists the species'
  ages in order, and each stage of a bone names the youngest and oldest age at which it's seen. That
  is what lets a femur's age be compared with a jaw's.
- **How much of a zone makes it present?** More than half, so that two pieces of one bone can't both
  have it. The service can't check this, and volunteers have to be told.
- **Who may take part?** Anyone may make an account, but sees and changes nothing until a curator
  makes them a volunteer.
- **May a mistake be corrected?** Yes, so correcting or removing a record, or correcting a template,
  can lower a count. Only adding a find never does.
- **Will a dig have hundreds of species with very detailed templates?** Then several counts of all of
  it at once can time out (README.md has the times), and each species has to be counted separately.
- **Should every route refuse a query that it doesn't take?** Only counts, lists and keeping a report
  do. The rest ignore one, so reading a kept report with `?species=cat` gives the whole report.
- **Should a save be able to say that its species is new?** It can't, since a save without `If-Match`
  always goes ahead. So of two curators who define one species at once, the later wins, and can tell only
  by getting 200 in place of 201.

## Rules that must always hold
1. The count is never more than the animals that could have left the fragments. So fragments that
   could come from one bone, or one body, are never taken as proof of two animals.
2. Adding a find never lowers the count.
3. Combined areas are recounted from their fragments, and a fragment counts once however many of
   the areas it lies in.
4. The fragments listed with a count are enough by themselves to establish it.
5. No present record names a bone, side, zone or stage that its species' template lacks, even after
   the template has been changed. A past record may, and never blocks a revision.
6. Only curators change templates, and a volunteer can't change anyone else's record.
7. A find that was acknowledged is never lost, and one label is never recorded twice in a dig.
8. A report, its fragments and its templates never change, whatever happens later, and recounting
   those fragments with those templates gives its count.
9. History only grows, by one entry for each accepted change, and a label's last entry always matches
   its present record, or its absence.
10. A past record is never counted as a present one.
11. An accepted restore leaves the label with exactly the record that the version shows, and touches no
    other label.
12. A refused restore changes nothing, and adds nothing to the history.
13. A find stays a present record, with its author and first time, until someone removes it.
14. Only the admin named at this start can change another admin's role, and nobody changes their own.
15. Of several different revisions of a template sent with the same `ETag`, at most one changes it, and
    a refused request changes nothing.

## Other rules
- A name has 1 to 64 lower-case letters, digits and hyphens. A path with any other name gets 404.
- A label has 1 to 64 letters, digits, hyphens and dots, and doesn't start with a dot. It's kept in
  upper case, so "hc-1" is "HC-1".
- A square is a column from A to ZZZ and a row from 0 to 99999. "b07" is "B7", and AA follows Z.
- A depth is whole centimeters below the dig's datum, within 10 km, and is negative above it.
- An area includes its edges and both of its depths. With no `to` it's one square, and a depth that's
  left out is no limit.
- A selection can't be edited. One that combines others copies their areas, and outlasts them.
- A fragment with no zones still shows one animal, and its stage still counts.
- Where different evidence gives the same count, the reply shows one, and a later find may change which.
- The bound stays as it is, though it can miss animals. Take three pieces of left femur: a pup's head,
  an adult's shaft, and one with both zones and no stage. They need three animals, and count as two.
- A template is replaced whole, and without `If-Match` the last one sent wins. It gets 409 if it lacks
  something that a fragment names. Templates are shared by all digs, and neither a template nor a dig can
  be removed.
- A template's `ETag` stays the same if it's saved unchanged, and is a new one if it's put back as it
  once was. A report's copy of a template has none.
- `If-Match` may list several tags, or be `*` for any template. An empty, weak or unquoted one matches
  nothing. The 412 is `precondition_failed`, and comes after a 400 for the body. Without `If-Match`, no
  other `If-` header has any effect.
- A corrected fragment keeps its label, its author and the time that it was first recorded.
- Of two people who correct one fragment at once, the later wins with no warning. Both are in its history.
- A correction that changes nothing is still an entry in the history. A refused change isn't, and nor
  is a repeat under the same `idempotency-key`.
- A fragment from before history was kept starts with one `recorded` entry, which has its author, its
  first time, and the record as it stood at the upgrade. A label removed before then has no history.
- Like any write, a restore gets 401 without a sign-in, 403 from a `pending` account, and 413 for a body
  over 64 KiB. It gets 400 if the body has another field, or if `version` is missing or isn't a whole
  number, which has to fit in 64 bits and have no point or exponent, though a final `.0` is accepted.
  Then, in this order, it gets:
  1. 404 for an unknown dig, or a label with no history.
  2. 422 `unknown_version` for a version that the history lacks, such as 0 or -1.
  3. 422 `nothing_to_restore` for a removal.
  4. 403 `not_yours` for a volunteer, if the version or the label's present record is someone else's.
  5. 422 `unknown_bone`, `unknown_side`, `unknown_zone` or `unknown_stage`, if the template now lacks it.
  6. 409 `label_taken` if the label holds another find, even for a curator.
  7. 409 if the label has no record now, and the server has its 500,000 fragments.
  8. 507 if the server's memory or disk is full, as for any write.
- A volunteer may restore their own version even if it was a curator who corrected or removed it.
- Two records are of one find if they have the same `recorded_by` and `recorded_at`, to the millisecond.
  A restore replaces a record of the same find with no warning, and that one stays in the history.
- A report can't be withdrawn, since a paper may cite it. A curator keeps another under a new name.
- Only a curator keeps a report. It's refused with 404 for its dig, then 409 for its name, and then 422
  for its selection or its species. One of a species that has a template but no fragments counts 0.
- A report's changes compare whole records. So a label that was removed and recorded again is among
  them, since it has a new time, and so is one whose zones were put in another order. One that's
  restored to the record that the report saw isn't.
- `revised` is in order of name, and compares whole templates. So one whose bones were put in another
  order is in it, and one that was put back as it was isn't. A species of which the report counted no
  fragment never is, even if the report was of that species alone.
- A repeat of a report's request under the same `idempotency-key` gets the first reply, or 409
  `already_done` if that was over 1 MiB.
- Every template that's replaced is kept, but can only be read through a report that used it.
- An account can't be deleted. Making it `pending` takes away its access, and its records stay.
- The named admin is the account that had the name in `ADMIN_NAME`, in either case, when the server
  started, for as long as it's an admin. It needn't have been made by that setting, and may become an
  admin after the start. If no account had the name, nobody can change an admin's role until a restart.
- There are no password resets. Whoever forgets theirs needs a new account, and a curator to correct
  their old records.
- There are no invitations. A curator knows a newcomer only by their name, which can imitate another
  with a letter from a different alphabet.
- There are no quotas. One volunteer can use up the server's fragments, or a dig's selections, which
  can take over 500 MB, or fill the server's memory with history.
- A template has up to 12 ages and 400 bones. A bone has 1 to 32 zones, up to 16 stages, and up to
  1,000 on a side.
- A selection has 1 to 1,000 areas, a dig up to 10,000 selections and 1,000 reports, and a server up
  to 500,000 present fragments. One more selection, report or fragment gets 409.
- A page has up to 100 items, or up to 1,000 with `limit`. It has fewer if they're large, so a list
  has ended only when `next` is null.
- A name in a query that's refused gets its 400 after any 401 or 403, and before a 404 for a dig or a
  selection that doesn't exist. The message and `field` give the first such name. An empty `from` is the
  first page, and an empty `limit` gets 400.
- Signing up, logging in and changing a password give `role` as a rank, from 0 (pending) to 3 (admin).
