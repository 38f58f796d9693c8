# Notes

## Rules that must always hold

1. Two coins judged different never end up in the same accepted die group.
2. Coins share a die group if, and only if, accepted judgments connect them. So withdrawing a batch,
   or retracting judgments, splits a group only where no remaining judgments connect it.
3. Every contradiction is shown, with a shortest chain of judgments that causes it.
4. Only a curator opens a study or changes what is accepted.
5. An uploaded judgment is never lost or altered, even once it's retracted or its batch is withdrawn.
6. A batch is accepted at most once, and withdrawing is final.
7. Only an accepted judgment is retracted, and only a retracted one is restored, if its batch isn't
   withdrawn. A decision retracts or restores exactly the judgments that it names, or, if it's
   refused, changes nothing.
8. Each upload, acceptance, withdrawal, retraction and restoration is recorded truly, with who made
   it, when, and what it left out or the reason that it gave. No such record is ever lost or rewritten.
9. Each decision raises its study's revision, and a revision never goes back.
10. A new title or reason has something to see, and no control character.
11. What a preview shows is what the curator gets, unless the study has changed in between.
12. `added_coins` and `removed_coins` name exactly the coins that a decision brings in and takes out.
13. Taking away one suspect, and nothing else, lowers `total` by exactly its `clears`. No "same"
    judgment that's left off the list would clear more than one that's on it.
14. A decision never goes through while ignoring a parameter in its URL.
15. If no decision comes between them, a batch's pages give every earlier retraction exactly once.
16. With 1 GB or more, no run of uploads and no use of keys stops a curator from reading, previewing
    and deciding on a study that the service already holds.
17. Whoever controls the settings can always get any member shut out, and nothing that a member sends
    can prevent that, or give them that right.

## Other rules

### Uploads

- A batch has 1 to 10,000 judgments. A study holds 100,000 in batches that aren't withdrawn,
  retracted or not, and then refuses uploads with 409 `study_full`.
- A judgment that compares a coin with itself refuses its whole batch. Repeated judgments are kept.
- A coin's name has 1 to 64 bytes. The invisible characters that Unicode calls ignorable are dropped,
  spaces are trimmed and collapsed, and accents are composed. Case counts, so "RÖ 1" and "rö 1" are
  two coins.
- A new title or reason has 1 to 200 characters, and is kept exactly as sent. Spaces and those
  invisible characters don't count as something to see.
- An upload doesn't change the revision, so it never makes a curator's preview stale.

### Answers

- A coin is in a study for as long as an accepted judgment names it.
- A die is named after its first coin, in byte order, so its name can change when its group does.
- A contradiction is one "different" judgment. If chains tie for shortest, one of them is shown.
- A page has 50 contradictions, or fewer once their chains reach 10,000 judgments. A chain is never cut.

### Decisions

- A curator may accept their own batch.
- To bring back a judgment that was withdrawn or left out, upload it again.
- A judgment of either verdict can be retracted, and then counts in no die, chain, count or
  contradiction. Other copies of it stay, and its batch stays accepted. It can be retracted and
  restored any number of times.
- A judgment that's listed twice in `retract` or `restore` counts twice toward their 1,000 entries,
  and is retracted or restored once.
- With an acceptance that retracts nothing, a `reason` is checked and then not kept. `restore` takes
  none, so there it gets 400, like any unknown field.
- A decision that's wrong in several ways gets the first of: 404, `not_pending` or
  `already_withdrawn`, 400 for `leave_out`, for `retract` or `restore` and for `reason`,
  `study_changed`, `not_accepted` or `not_restorable`, and `contradictions`. A parameter in the URL,
  and then a body of the wrong shape, get 400 before any of those.
- `not_accepted` and `not_restorable` name the first such judgment in the list, and `field` the first
  such parameter. One with no name, as in `?=1`, is refused with no `field`.

### Memory and waiting

- All the batches together may take 5/16 of the memory limit. One counts as 2 kB, and about 100 to 200
  bytes for each judgment, by its coins' names. Each retraction in force counts as 1 kB. An upload that
  wouldn't fit gets 507 `memory_full`, unless it has any other fault. Nothing but an upload is
  refused for that.
- Uploads of 16 MiB in all run at once, of which 8 MiB may be one member's. One with no
  `Content-Length` counts as 8 MiB.
- From one to four reads of studies run at once, as memory allows, and members take turns. Uploads and
  decisions don't wait in that queue.
- Once what's stored leaves too little memory for those reads and a decision together, which with 1 GB
  is from about five full studies, a decision also waits for a running read, and a read for a decision.
- An upload, a read or a decision that has waited 20 s for its turn gets 429 `busy`.
- A member may use any number of `Idempotency-Key`s, and each member's are their own. Another request
  under one that's in use gets 409 `key_reused`.

### Members

- An invitation's code works once, for seven days. It's void once the name is invited again, or the
  invitee or their inviter is shut out. Until it's used, its giver can invite that name again or shut
  it out, even if it's for an equal. Anyone else needs a higher role than the invitee's.
- A code whose giver is shut out gets 403 `bad_code`, or 400 if its password would be refused anyway.
- A head curator can invite another.
- Shutting out is final, and the member's batches stay.
- The chief can't shut themselves out, has no other extra right, and is listed with role 2. In data
  from before there was a chief, whom the settings added "most recently" goes by the machine's clock
  at the time.
