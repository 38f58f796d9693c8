# Reviews

## 2027-01-08, at b4e830d

**No bug found.**

### For the owner to decide

1. **README.md promises more of `Idempotency-Key` than the server does.** It says that a repeat gets
   the first reply, but a refused write is run again. Accept A=B, and then accept A≠B while retracting
   A=B. Restoring A=B with the key `k1` gets 409 `contradictions`. Withdraw A≠B and repeat that
   request: it gets 200, and restores A=B. Nothing is done twice, and sending `revision` prevents it.
   The library's manual also says that a key lasts only a day (not tried), so an upload that's repeated
   later would be stored twice. Should README.md say both?
2. **Uploads can take the memory that decisions need.** With 1 GB and 64-byte names, accept a full
   study of 200,000 coins, and let a researcher fill 24 more studies. Retracting one judgment from the
   first then gets 413 `over_memory`, which says to "ask for less at once". Uploads go on until about
   37 studies, and by then even `GET STUDY` on the first gets 503. Small studies and shutting out still
   work. README.md sizes the memory for one study only. Should it say how many fit?
3. **A void invitation to be a head curator uses up its name for good.** The head curator hans invites
   otto as one, and is shut out. Even the chief then gets 403 `outranked` on inviting otto in any role,
   or 409 `taken` after shutting otto out. NOTES.md allows this, but otto needs another name.
4. **A batch with a very long history can't be read back,** as README.md says. After 100 rounds of
   retracting and restoring 1,000 judgments with the longest reason, `GET BATCH` gave 95 MB. After 130
   it got 507. No other route shows those records, so a curator could hide who did what that way.

### What was tried, on the built server with 1 GB

- **Answers.** 10,500 random steps in 150 studies, with 50 kills, against a model written for this
  review. It compared previews, decisions, refusals, counts, dies, chains, shortest chains, suspects,
  pages, and each judgment's history. Each decision was also tried by a researcher, and repeated under
  its key. All agreed. README.md's commands work too.
- **Size.** Full studies shaped as pairs, lines, stars and mixtures, with names that double in JSON.
  A study with all 100,000 judgments retracted, and one of 20,000 batches. The slowest request that was
  timed took 2.6 s.
- **Callers.** A stranger, a shut-out member, replaced and reused codes, names that differ in case,
  and a new chief's recovery after uploads had filled the memory. Of 16 like acceptances, retractions
  or restorations at once, just one went through. In a crowd of requests with 40 MB replies, some got
  503, and those saved nothing.
- **Input.** Invisible, combining and control characters in coins' names, odd JSON, and odd cursors.
- **Files.** A journal that's halved, emptied, altered or missing stops the start. One whose last
  record is torn loses that record, and the log says so. A linked data folder works, and a second
  server on one folder is refused.

## 2027-01-08, a second review, at f7b07d9

**Two bugs found.** Both need hundreds of large decisions sent with an `Idempotency-Key`, as a script
would send them. Neither lost any data or gave a wrong count.

### Bugs, worst first

1. **With 1 GB, decisions sent with keys can stop a study of the largest size from being decided on.**
   - *Input.* Start with `STET_MEMORY=1G`. In one study, accept 100,000 front "different" judgments on
     200,000 coins with 64-byte names. In a second, accept one batch of 10,000 front "same" judgments:
     c0=c1, c1=c2 and so on. Retract and restore its index 1 by turns, 500 decisions in all, each under
     a new key. Each reply has 966 KB. Then retract one judgment of the first study, with no key.
   - *Right answer.* 200, and likewise for its preview. README.md says that 1 GB does for a study of
     the largest size, and the second study is a tenth of that. Without the keys, both get 200 even
     after 700 such decisions.
   - *What it did.* The retraction got 413 `over_memory`, which says to "ask for less at once", and
     the preview got 507. They did so again after a restart, and went through with 2 GB.
   - *One study is enough.* Accept 97,000 such pairs and a line of 1,500 "same" judgments, all with
     64-byte names. Then accept 700 batches, each under a new key and adding one coin to the line. From
     the 542nd on, 74 got 413, though some went through when sent again. Without keys, all got 200.

   This looks like point 2 of the first review, but needs no other full study, and nobody's misuse.
2. **A repeat can get 409 `already_done` where README.md promises the first reply.**
   - *Input.* With 1 GB and only the second study above, make about 440 of those decisions, and send
     each twice under its key.
   - *Right answer.* The first reply again. README.md allows `already_done` only if that had a code or
     was over 1 MiB.
   - *What it did.* The 440th repeat got 409 `already_done`. On the server of bug 1, so did the repeat
     of an acceptance whose reply had just 5,400 bytes, while one of 1,892 bytes came back. Nothing was
     done twice, but a curator whose first reply was lost never gets that decision's `changes`.

### For the owner to decide

1. **A member's name can look just like another's.** With "clara" a member, "clаra" with a Cyrillic
   "а" can be invited too, and so can "anna  maria" beside "Anna Maria". Any curator can invite, and
   can use the code themselves. Records give only the name in `by`, so they'd seem to be clara's.
   `GET /members` does list both, with `invited_by`.
2. **A decision ignores `revision` and `leave_out` in the URL.** `POST BATCH/accept?revision=99` with
   the body `{}` gets 200, and so does `?leave_out=1`, though an unknown field in the body gets 400.
   README.md puts both in the body, but a batch can be accepted only once. Should these get 400?

### What else was tried, on the built server with 1 GB

- **Names.** Every Unicode character in a coin's name, and 300,000 random mixtures of marks, spaces
  and letters, against Python's normalization. All that were stored agreed, and the only surprise was
  that 128 private-use characters, U+10FE80 to U+10FEFF, are refused. Names of up to 8 MB, and a full
  batch written wholly in escapes, took under 0.5 s.
- **Size.** Ten shapes of full study, among them a grid, a clique, a tree, a chain that changes sides
  at each link and one judgment repeated throughout. Each was taken through contradictions, retracting,
  restoring and withdrawing, and no request took over 1 s. Also 44,000 batches in one study, and a page
  of 100 batches that each left out 5,000 judgments and retracted the rest.
- **Shutting out during a request.** A write whose body was held back until then got 401. A preview
  held that way was still answered 2 s later, and got 401 from 3 s on.
- **Crowds.** While one member had 900 previews waiting, another's read, an upload, a decision, a login
  and shutting out each took under 0.4 s. Of 200 retractions sent by 120 callers, just those that got
  200 were saved. Callers who hung up held nobody back.
- **Stops.** 60 kills and SIGTERMs, while five callers uploaded, retracted and restored, and retried
  under their keys. Nothing acknowledged was lost or done twice, and the revisions had no gap. With a
  cap on file size, writes got 507, reads worked, and a restart had just the acknowledged uploads.
- **Keys.** One key used by two members, for two studies, and for a preview and then its decision.
