# Notes

## Open questions

- Should retractions and invitations be refused on a server that uploads have filled? They're kept in
  memory too, and the ticket on memory refuses only uploads, so they aren't. With 1 GB there's room for
  about 100,000 more retractions with the longest reason. Well past that, curators would lock the
  largest studies themselves, until the server is given more memory.

## Rules that must always hold

1. Two coins judged different never end up in the same accepted die group.
2. Every contradiction is shown, with a shortest chain of judgments that causes it.
3. Withdrawing a batch, or retracting judgments, splits a group only where no remaining judgments
   connect it.
4. Coins share a die group only if accepted judgments connect them.
5. What a preview shows is what the curator gets, unless the study has changed in between.
6. Only a curator changes what is accepted.
7. An uploaded judgment is never lost or altered, even once it's retracted or its batch is withdrawn.
8. A batch is accepted once, and withdrawing is final. Who uploaded, accepted or withdrew it, and
   what was left out, is recorded truly and never rewritten.
9. Each decision raises its study's revision, and a revision never goes back.
10. Whoever controls the settings can always get any member shut out, and nothing that a member sends
    can prevent that, or give them that right.
11. `added_coins` and `removed_coins` name exactly the coins that a decision brings in and takes out.
12. A decision retracts exactly the judgments that it names, or, if it's refused, changes nothing.
13. Taking away one suspect, and nothing else, lowers `total` by exactly its `clears`. No "same"
    judgment that's left off the list would clear more than one that's on it.
14. Who retracted a judgment, when and why is recorded truly, and is never lost or rewritten, even
    once the judgment is restored.
15. A decision restores exactly the judgments that it names, or, if it's refused, changes nothing.
16. Who restored a judgment, and when, is recorded truly, and is never lost or rewritten.
17. With 1 GB or more, no run of uploads and no use of keys stops a curator from reading, previewing
    and deciding on a study that the service already holds.
18. A decision never goes through while ignoring a parameter in its URL.
19. If no decision comes between them, a batch's pages give every earlier retraction exactly once.

## Other rules

- A curator opens a *study* for each mint, and studies share nothing.
- A curator accepts a whole batch, and may name judgments to leave out. The service never chooses
  which side of a contradiction to drop.
- A judgment compares two fronts or two backs. No die strikes both a front and a back.
- A side that nobody has judged counts as a die of its own, so a die count is the most that the
  accepted judgments allow. A side is *unjudged* until an accepted judgment on it, "same" or
  "different", names its coin.
- There's no catalog, so any name makes a coin. A typing slip or a look-alike character makes a second
  one, which the curator can see in `added_coins`.
- Researchers are invited colleagues, and have no quota.
- A batch has 1 to 10,000 judgments. A study holds 100,000 in batches that aren't withdrawn,
  retracted or not, and then refuses uploads with 409 `study_full`.
- All the batches together may take 5/16 of the memory limit. One counts as 2 kB, and about 100 to 200
  bytes for each judgment, by its coins' names. Each retraction in force counts as 1 kB. An upload that
  wouldn't fit gets 507 `memory_full`, unless it has any other fault. No decision is refused for that.
- A new title has 1 to 200 characters. It's refused if it has a control character, or only spaces and
  the invisible characters that coins' names drop. Any other is kept exactly as sent. Titles that are
  already stored stay as they are.
- A coin's name has 1 to 64 bytes. The invisible characters that Unicode calls ignorable are dropped,
  spaces are trimmed and collapsed, and accents are composed. Case counts, so "RÖ 1" and "rö 1" are
  two coins.
- A judgment that compares a coin with itself refuses its whole batch. Repeated judgments are kept.
- A coin is in a study for as long as an accepted judgment names it.
- A die is named after its first coin, in byte order, so its name can change when its group does.
- A contradiction is one "different" judgment. If chains tie for shortest, one of them is shown.
- A page has 50 contradictions, or fewer once their chains reach 10,000 judgments. A chain is never cut.
- A garbled `from` on the lists of studies and batches, or on `GET BATCH`, may give the first page.
- To bring back a judgment that was withdrawn or left out, upload it again.
- A retracted judgment can be restored, unless its batch is withdrawn. It's then accepted again under
  its own batch and index, and can be retracted and restored any number of times.
- Only an accepted judgment can be retracted, of either verdict. It then counts in no die, chain,
  count or contradiction. Other copies of it stay, and its batch stays accepted.
- `retract` and `restore` have at most 1,000 entries. A judgment that's listed twice counts twice
  toward that, and is retracted or restored once.
- A `reason` follows the rules for a new title. With an acceptance that retracts nothing, it's checked
  and then not kept. `restore` takes none, so there it gets 400, like any unknown field.
- A decision that's wrong in several ways gets the first of: 404, `not_pending`, 400 for `leave_out`,
  for `retract` or `restore` and for `reason`, `study_changed`, `not_accepted` or `not_restorable`, and
  `contradictions`. A parameter in the URL, and then a body of the wrong shape, get 400 before any of
  those. `not_accepted` and `not_restorable` name the first such judgment in the list, and `field` the
  first such parameter. One with no name, as in `?=1`, is refused with no `field`.
- The suspects are the 20 "same" judgments that clear the most, and none that clears nothing. Ties go
  to the batch that was uploaded first, and then to the lower index.
- An upload doesn't change the revision, so it never makes a curator's preview stale.
- From one to four reads of studies run at once, as memory allows, and members take turns. A read
  that has waited for 20 s gets 429 `busy`. Uploads and decisions don't wait in that queue.
- Uploads of 16 MiB in all run at once, of which 8 MiB may be one member's. One with no
  `Content-Length` counts as 8 MiB. The others wait, and get 429 `busy` after 20 s.
- Once what's stored leaves too little memory for those reads and a decision together, which with 1 GB
  is from about five full studies, a decision also waits for a running read, and a read for a decision.
  Either gets 429 `busy` after 20 s.
- A member may use any number of `Idempotency-Key`s. Another request under one that's in use gets 409
  `key_reused`.
- Every member can read every study. A curator may accept their own batch.
- An invitation's code works once, for seven days. It's void once the name is invited again, or the
  invitee or their inviter is shut out. Until it's used, its giver can invite that name again or shut
  it out, even if it's for an equal. Anyone else needs a higher role than the invitee's.
- A code whose giver is shut out gets 403 `bad_code`, or 400 if its password would be refused anyway.
- A void invitation may use up its name, and members' names may look alike.
- A head curator can invite another, and can shut out a curator. Shutting out is final, and the
  member's batches stay. So do the members whom they invited, if those have joined.
- The head curator whom the settings added most recently can shut out any other member, and nobody
  can shut them out, not even they themselves. They have no other extra right, and are listed with
  role 2. Starting with no name, or with one that's already a member's, moves nothing.
- In data from before that right was recorded, "most recently" goes by the machine's clock at the time.
- There's no reset for a forgotten password. Invite the person under a new name.
