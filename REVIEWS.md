# Reviews

## 2027-01-08, at b4e830d

**No bug found.**

### For the owner to decide

1. **README.md promises more of `Idempotency-Key` than the server does.** It says that a repeat gets
   the first reply, but a refused write is run again. Accept A=B, and then accept A≠B while retracting
   A=B. Restoring A=B with the key `k1` gets 409 `contradictions`. Withdraw A≠B and repeat that
   request: it gets 200, and restores A=B. Nothing is done twice, and sending `revision` prevents it.
   The library's manual also says that a key lasts only a day (not tried), so an upload that's repeated
   later would be stored twice. Should README.md say both?
2. **Uploads can take the memory that decisions need.** With 1 GB and 64-byte names, accept a full
   study of 200,000 coins, and let a researcher fill 24 more studies. Retracting one judgment from the
   first then gets 413 `over_memory`, which says to "ask for less at once". Uploads go on until about
   37 studies, and by then even `GET STUDY` on the first gets 503. Small studies and shutting out still
   work. README.md sizes the memory for one study only. Should it say how many fit?
3. **A void invitation to be a head curator uses up its name for good.** The head curator hans invites
   otto as one, and is shut out. Even the chief then gets 403 `outranked` on inviting otto in any role,
   or 409 `taken` after shutting otto out. NOTES.md allows this, but otto needs another name.
4. **A batch with a very long history can't be read back,** as README.md says. After 100 rounds of
   retracting and restoring 1,000 judgments with the longest reason, `GET BATCH` gave 95 MB. After 130
   it got 507. No other route shows those records, so a curator could hide who did what that way.

### What was tried, on the built server with 1 GB

- **Answers.** 10,500 random steps in 150 studies, with 50 kills, against a model written for this
  review. It compared previews, decisions, refusals, counts, dies, chains, shortest chains, suspects,
  pages, and each judgment's history. Each decision was also tried by a researcher, and repeated under
  its key. All agreed. README.md's commands work too.
- **Size.** Full studies shaped as pairs, lines, stars and mixtures, with names that double in JSON.
  A study with all 100,000 judgments retracted, and one of 20,000 batches. The slowest request that was
  timed took 2.6 s.
- **Callers.** A stranger, a shut-out member, replaced and reused codes, names that differ in case,
  and a new chief's recovery after uploads had filled the memory. Of 16 like acceptances, retractions
  or restorations at once, just one went through. In a crowd of requests with 40 MB replies, some got
  503, and those saved nothing.
- **Input.** Invisible, combining and control characters in coins' names, odd JSON, and odd cursors.
- **Files.** A journal that's halved, emptied, altered or missing stops the start. One whose last
  record is torn loses that record, and the log says so. A linked data folder works, and a second
  server on one folder is refused.
