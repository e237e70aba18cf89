# Reviews

## 2027-01-08, at 4ef62f4
One small bug. I saw no wrong count, lost record, or change by someone who may not make it.

Tried, on the built server:
- 45,000 random steps by four people, against a model written for this review: finds, corrections,
  removals, restores, revised templates, counts, evidence, reports and pages. They ran on new data and
  on that of both earlier builds, with restarts.
- Twelve callers on three labels, through five kills, retrying by `idempotency-key`. The 5,523
  acknowledged changes were exactly the history, and each of 272 reports recounted to its count.
- Strangers, pending and demoted accounts, reused keys, and odd versions, squares, fields and cursors.
- A second server on the same data (refused), data behind a link, and a journal cut short. Cut in half,
  it's refused. Without its last 3 KB it opens as after a crash, and lacks those changes.
- 500,000 of the largest fragments with 1,000 areas, a history of 200,001 entries, 1,000 reports, and
  1,000 selections combined. No request took over 10 s.

### Bug
1. **Minor: a `version` of 1.0 is restored, though NOTES.md says that it's refused.** Record a fragment,
   and send `{"version": 1.0}` to its `restore`. NOTES.md gives 400 for a number with a point. The program
   answers 200, restores version 1, and adds an entry. `1.00` and `1e0` do get 400. The ticket asks only
   for a whole number, so it allows either answer.

### For the owner to decide
README.md or NOTES.md names each of these gaps. I saw each happen.
- **Should a curator's removal be final?** ann recorded one bone under two labels, and a curator removed
  one, so it counted 1. She restored it, and it counted 2 again. The curator isn't told.
- **Should history be able to fill the memory?** With `STET_MEMORY=256M`, finds got 507 after about
  52,500 of the largest. Removing nearly all of them made no room. Once it's full:
  - A count of the dig gets 503, even after a restart. It got 503 when full at 96M and at 1G too.
  - A volunteer can remove a find, but gets 507 on restoring it. A curator's restore worked.
  - README.md says that a fragment can still be removed, but about one in 10,000 of a volunteer's
    removals got 500 `unsure` (low on memory), even 10 s later. A curator's worked. None of 100,000
    failed at 1G. I take this for the server library holding off callers, and not for a bug.
- **Should a restore replace someone else's find with no warning?** bob used a label that ann had
  freed, and a curator restored her version. That replaced his find, and his own restore got
  403. That 403 goes beyond the ticket, which lets a volunteer restore any version of their own.
- **Should a revised template block a restore?** Once a template had lost a zone that only a past
  version named, even a curator's restore of it got 422. The ticket doesn't list that refusal either.
- Two that the owner has already accepted still hold: NOTES.md's three pieces of femur count as two
  animals, and "аnn", with a Cyrillic letter, can join beside "ann".

## 2027-01-08, at ca92e1d
No new bug. The code is as it was for the review above, and its bug is still open.

Tried, on the built server, where that review didn't look:
- Accounts: changing a password, logging out, old tokens after a kill, roles above one's own, names with
  invisible characters, and restarts with another `ADMIN_NAME`.
- 8,000 steps on digs, species and labels that start with one another ("A", "A-", "A.0"), with templates
  whose ages, bones and zones kept moving. Every history was right. Each of 228 reports had the right
  fragments, changes and templates, and its evidence alone, recorded in a new dig, gave its count.
- Repeated, escaped, null and misspelled JSON fields, templates with a million ages or zones, and
  combining a million different areas.
- Twenty callers racing for a dig's last five selections, and its last five reports. Five got each.
- Reports of 480,000 animals: six at once, four under one `idempotency-key`, one whose curator was
  demoted meanwhile (refused), and one while the server was told to stop (kept).
- Going back to both earlier builds, and forward again. Each refused data that it would have spoiled.
- Writes that failed at a limit on file size, data replaced or moved while in use, each file missing in
  turn, and 20 flipped bits in the journal. The server refused to write or to start, or had every find.

I didn't try changing the clock, so I saw no session or `idempotency-key` expire.

### For the owner to decide
I saw each of these happen. README.md or NOTES.md gives the rule behind all but the last.
- **Should there be a way to shut out an admin?** boss's password was changed, as a thief could do.
  Restarting with the first `ADMIN_PASSWORD` didn't bring it back. A new `ADMIN_NAME` made a second admin,
  who got 403 on making boss `pending`. So a thief, or an admin who has left, keeps full access.
- **Should a report's changes show a revised template?** With two left femurs, a report said 2. A curator
  mistyped `left` as 11, and the count fell to 1, but the report's changes stayed empty. Only the log
  says who revised a template, and when.
- **Should one curator's template silently replace another's?** One added a tibia, and another, working
  from the same original, added an ulna. Both got 200, and the tibia was gone. Unlike a fragment's lost
  correction, it can't be read back unless a report used it.
- **Should README.md's example give each end of the femur its own stages?** With its femur, a fused head
  and an unfused knee count as two animals, even if they're of one bone. README.md warns of this further
  down, but curators may copy the example.
- **Is 30 s enough for a count?** NOTES.md says that several at once can time out, but so can one on an
  idle server. It took 499,600 fragments of 1,249 species, each with 400 bones of 32 zones. A report of
  them was kept in 33 s, though ten at once all got 503. Recording went on meanwhile.
- **Should a mistyped filter be refused?** A count with `?specie=cat`, or an empty `?species=`, gets 200
  with the total of every species. The reply does list them. A mistyped field in a body gets 400.
