# Coin Die Study Intake

An HTTP service that merges researchers' judgments about which ancient coins share a die.
Researchers upload batches of judgments. The service sorts the coins into die groups, shows each
contradiction with a shortest chain of judgments, and links front and back dies into chains of
production. A curator previews, accepts and withdraws batches, and retracts and restores single
judgments.

## Run it

    stet build
    CURATOR_NAME=clara CURATOR_PASSWORD='a long password' tmp/main

That adds a head curator, listens on `HOST` (127.0.0.1) and `PORT` (8080), and keeps its data in
the folder `DATA` (data). For a study of the largest size, give it 1 GB of memory or more. It opens an
earlier release's data, but that release then refuses it, so take a backup first. In another shell:

    call() { curl -s "127.0.0.1:8080$1" -H "Authorization: Bearer $TOKEN" ${2:+--json "$2"}; echo; }
    field() { sed "s/.*\"$1\":\"\([^\"]*\)\".*/\1/"; }

    TOKEN=$(curl -s 127.0.0.1:8080/login -d 'name=clara&password=a long password' | field token)
    STUDY=/studies/$(call /studies '{"title": "Carnuntum"}' | field id)
    BATCH=$STUDY/batches/$(call $STUDY/batches '{"title": "Tray 1", "judgments": [
      {"a": "RÖ 1", "b": "RÖ 2", "side": "front", "verdict": "same"},
      {"a": "RÖ 2", "b": "RÖ 3", "side": "front", "verdict": "same"},
      {"a": "RÖ 1", "b": "RÖ 3", "side": "front", "verdict": "different"},
      {"a": "RÖ 2", "b": "RÖ 3", "side": "back", "verdict": "same"}]}' | field id)

    call $BATCH/accept/preview '{}'                          # judgments 0 and 1 contradict 2
    call $BATCH/accept '{"leave_out": [1], "revision": 0}'   # 2 front dies, 2 back dies, 1 chain
    call $STUDY/chains
    call $BATCH/withdraw '{}'

## If a tray is refused

The slip may be in a batch that's already accepted. Going on in the same shell:

    EARLIER=$(call $STUDY/batches '{"title": "Tray 2", "judgments": [
      {"a": "A", "b": "B", "side": "front", "verdict": "same"},
      {"a": "B", "b": "C", "side": "front", "verdict": "same"},
      {"a": "C", "b": "D", "side": "front", "verdict": "same"}]}' | field id)
    call $STUDY/batches/$EARLIER/accept '{}'
    TRAY=$STUDY/batches/$(call $STUDY/batches '{"title": "Tray 3", "judgments": [
      {"a": "A", "b": "C", "side": "front", "verdict": "different"},
      {"a": "B", "b": "D", "side": "front", "verdict": "different"},
      {"a": "A", "b": "D", "side": "front", "verdict": "different"}]}' | field id)

    call $TRAY/accept '{}'   # 409, with 3 contradictions

The first of its `suspects` is index 1 of the earlier batch, B=C, which `clears` all three. That only
says where to look, so compare the two coins again. If it was a slip, retract it as you accept the tray:

    MEND='"retract": [{"batch": "'$EARLIER'", "index": 1}], "reason": "Die break differs"'
    call $TRAY/accept/preview "{$MEND}"            # revision 3, and 1 front die would become 2
    call $TRAY/accept "{$MEND, \"revision\": 3}"
    call $STUDY/batches/$EARLIER                   # who retracted it, when and why

If the preview still has contradictions, go on with its new suspects. One that's in the tray itself
goes in `leave_out`. If there are no suspects, no single "same" judgment would clear anything, so read
the chains.

## If the wrong judgment was retracted

Restore it, and it's accepted again under its own batch and index. That's refused while accepted
judgments contradict it, as Tray 3 does here:

    UNDO='{"restore": [{"batch": "'$EARLIER'", "index": 1}]}'
    call $STUDY/restore "$UNDO"    # 409, with 3 contradictions
    call $TRAY/withdraw '{}'
    call $STUDY/restore "$UNDO"    # revision 6, and 2 front dies become 1
    call $STUDY/batches/$EARLIER   # its earlier retraction, and who restored it

## If an upload gets 507

With `memory_full`, uploads have taken their share of the memory, and the rest is kept for reads and
decisions, which go on working. Nothing of that batch was stored. About 16 full studies fit in 1 GB,
each with 100,000 judgments and the longest names, and as many again in each further GB. Withdrawing
makes no room, since a withdrawn batch is kept. So start the server again with more memory, as with
`STET_MEMORY=2G`, and send the batch again. Without that setting, the limit is the container's or the
machine's. With any other code, check the disk too.

Give it more memory also if an earlier release took more studies than that, or if curators go on to
add much to a full server, such as over 100,000 retractions with the longest reason, or a flood of
invitations. Past half of the memory, a repeat of a reply over 2,000 bytes gets `already_done`, and
the largest studies may get 413, 503 or 507.

## If a head curator's password is stolen

The head curator whom the settings added most recently is the *chief*. The chief can shut out any
other member, and nobody can shut out the chief. So whoever runs the server can always recover:

1. Start the server again with a new `CURATOR_NAME` and `CURATOR_PASSWORD`. That newcomer alone is
   now the chief. A name that's already a member's moves nothing, even if they're only invited or
   were shut out, so choose another if you can't log in.
2. Log in as the newcomer, and find the stolen account's `id` in `GET /members`. If the thief has
   made that list too long to send, add `?limit=1000` to read it in pages.
3. Send `DELETE /members/ID`. That ends the account's sessions, and voids the unused codes it gave out.
4. Members who have joined stay, so follow `invited_by` to any account that the thief made, and to
   those that it made in turn. Shut them out too.

To keep the thief from loading the server meanwhile, use a `HOST` and `PORT` that they can't reach.
If you get 507, they've filled its memory or its disk, so raise `STET_MEMORY` or make room.

Data from an earlier release gets its chief at the first start.

## API

Bodies are JSON. Members send `Authorization: Bearer TOKEN`. An error is
`{"error": CODE, "message": …}`.

A write that repeats an `Idempotency-Key` isn't done again. It gets the first reply, or 409
`already_done` if that had a code or was over 1 MiB. A write that was refused saved nothing, so it
does run again, and so does a login. A key lasts for 24 hours, even through a restart, and after that
a repeat is a new request. The replies are kept on disk, so leave room there for a day's worth, and
for the 350 MB that the store holds in reserve. While the disk is low, large ones aren't kept.

| Request | Who | Body, and what it does |
|-|-|-|
| `POST /members` | curator | `{name, role}` invites a `researcher` or a `curator`, and returns a `code` to hand over |
| `POST /join` | anyone | `{code, password}` |
| `POST /login` | anyone | `{name, password}` returns a `token` |
| `POST /logout`, `POST /password` | member | The second takes `{password, new_password}` |
| `GET /members` | curator | Lists all members, or with `?limit=N` a page of them. A `role` is 0 (researcher), 1 (curator) or 2 (head curator). `invited_by` names whoever gave their latest code, and is absent if the settings added them |
| `DELETE /members/:id` | curator | Shuts out a member who has a lower role or an unused code from the caller. The chief can shut out anyone else |
| `POST /studies` | curator | `{title}` opens a study, usually of one mint |
| `GET /studies`, `GET STUDY` | member | Lists studies, or gives one's `revision` and `counts` |
| `POST STUDY/batches` | member | `{title, judgments}` uploads a pending batch |
| `GET STUDY/batches`, `GET BATCH` | member | Lists batches, or gives one's judgments, each with its `index` from 0 |
| `POST BATCH/accept` | curator | `{leave_out?, retract?, reason?, revision?}` accepts all but the indexes in `leave_out`, and retracts in the same decision |
| `POST BATCH/withdraw` | curator | `{revision?}` withdraws an accepted batch, or turns down a pending one |
| `POST STUDY/retract` | curator | `{retract, reason?, revision?}` takes back 1 to 1,000 accepted judgments, each given as `{batch, index}` |
| `POST STUDY/restore` | curator | `{restore, revision?}` puts back 1 to 1,000 retracted judgments, given the same way. One that isn't retracted, or whose batch is withdrawn, gets 409 `not_restorable` |
| `POST BATCH/accept/preview`, `POST BATCH/withdraw/preview`, `POST STUDY/retract/preview`, `POST STUDY/restore/preview` | member | The same bodies, and nothing is saved |
| `GET STUDY/dies/front`, `GET STUDY/dies/back` | member | The accepted die groups |
| `GET STUDY/chains` | member | The accepted chains of production |
| `GET STUDY/contradictions` | member | Those among the accepted and all the pending judgments together |

- **A decision or a preview returns `changes`:** the counts `before` and `after`, and the
  `removed_chains` and `added_chains`. A chain that's altered is in both. A chain is a list of
  `pairings`, each a `front` die, a `back` die and the `coins` that they struck.
  `removed_coins` and `added_coins` have all the coins that are in the study only before, and only
  after, in byte order. A misspelt name shows up there as a new coin.
- **Counts** have `coins`, `front_dies`, `back_dies`, `pairings` and `chains`. Their `unjudged_fronts`
  and `unjudged_backs` say how many of the coins no accepted judgment on that side names. Each such
  side is counted as a die of its own.
- **Or it returns `contradictions`,** with status 409 for an acceptance or a restoration, and 200 for
  its preview. Each of their `items` has the `judgment` that calls two coins different, and the `chain`
  of "same" judgments that leads from one to the other. Each judgment gives its `batch` and `index`.
- **Contradictions come with up to 20 `suspects`,** the same on every page. Each has a "same"
  `judgment`, and `clears`, which is how far `total` would fall if it alone were gone. The highest
  come first.
- **A batch has `retracted`,** the indexes of its retracted judgments. In `GET BATCH`, each of those
  has `retracted` too, as `{by, at, revision, reason?}`. Both stay when the batch is withdrawn.
- **Restoring a judgment moves that record** to the end of its `earlier_retractions`, where it gains
  `restored`, as `{by, at, revision}`. One reply has at most 10,000 such entries, taken by index and
  then by revision. If it has a `next`, `?from=NEXT` gives the same batch and judgments with the
  following entries. A judgment's list may go on across pages, and is absent from one with none of it.
- **A decision's options go in its body.** It takes no query parameter, and a preview takes only
  `from`. Any other gets 400, with its name in `field`, and nothing is saved.
- **Send a preview's `revision` with the decision,** and it gets 409 `study_changed` if any other
  decision has come between.
- **If a list has a `next`,** ask again with `?from=NEXT` for more. For the rest of a refused
  acceptance's contradictions, ask its preview. If `revision` changes between pages, the list may
  have shifted, so start it again. A study's contradictions also shift with an upload, so their
  pages have a count of `uploads` to watch as well.

## What's proved, and what isn't

**Proved of every change that any route can save,** and also checked before each save:

- No accepted judgments connect two coins that an accepted judgment calls different. A new server
  starts out that way, and every change keeps it so.
- Only a curator opens a study, decides on a batch, or retracts or restores a judgment.
- A batch starts out pending and is accepted at most once, and withdrawing is final.
- No uploaded judgment is altered or lost. A batch's title, uploader and acceptance, with what it
  left out, are never rewritten, and each step is signed by the member who took it.
- Only an accepted judgment is retracted. Its record has the member who did it, the time and the
  revision that the decision made, and is never lost or rewritten. Restoring the judgment moves that
  record, whole, into the restoration's.
- Only a retracted judgment is restored, and not once its batch is withdrawn. That record too has the
  member, the time and the revision, and is never removed or rewritten.
- Each decision raises its study's revision, which never goes back.
- A new title or reason has something besides spaces and invisible characters, and no control
  character. What's proved is that none skips that check. The check itself is only tested.

**Checked by the compiler:** no route can appoint a chief. Only the code that runs at the start can.

**Proved of the answers, for any stored batches:**

- A study's dies, counts and chains come from just its accepted batches' judgments, less those left
  out or retracted. Its contradictions come from those and the pending ones.
- Two coins are listed under one die if, and only if, a chain of "same" judgments on that side
  connects them. Since no change can save a contradiction, no listed die has two coins that an accepted
  judgment calls different.
- Each "different" judgment whose coins are connected is shown once, and no other. Its chain is a
  real one, with no shorter one possible. Each judgment is quoted as it's stored, with its batch and
  index.
- Each suspect is a "same" judgment, and without it alone there would be exactly `clears` fewer
  contradictions. The list has the 20 that clear the most, or all that clear any if there are fewer.
  The highest come first, and ties go by batch id and then by index.
- Two coins are in one chain of production if, and only if, "same" judgments on either side link them.
  Each pairing has just the coins that share both of its dies, and a die is named after its first coin.
- The counts of coins, dies, pairings, chains and unjudged sides are exact, and so are each chain's
  die counts.
- If no decision or upload comes between them, the pages of a study's dies, chains and contradictions
  skip and repeat nothing.
- A batch that's pending can be accepted, unless the request is stale, leaves out an index that isn't
  in the batch, has a bad `retract` or `reason`, or leaves a contradiction. That adds just its
  judgments, less those left out, and takes away just those that it retracts.
- From 1 to 1,000 of a study's accepted judgments can be retracted, unless the request is stale or
  has a bad reason. That takes away just those, so a group splits only where the others no longer
  connect it, and none are joined.
- A retraction, alone or with an acceptance, is recorded with the request's reason on each judgment
  that it names, and on no other.
- From 1 to 1,000 of a study's retracted judgments can be restored, unless the request is stale, one's
  batch is withdrawn, or they'd bring a contradiction. Just those are accepted again, each under its
  own batch and index and with one new record.
- A batch that isn't withdrawn can be, unless the request is stale. That takes away just its
  judgments, so a group splits only where the others no longer connect it, and none are joined.
- A decision and its preview each give the counts before and after, just the chains that differ,
  and just the coins that come in and go out, each once and in order. Or else they give the
  contradictions that the acceptance or the restoration would bring.
- A decision that's refused changes nothing. One that goes through adds one to the revision.
- Accepting or withdrawing a batch sets its status. No decision changes any other batch's status,
  signatures or `left_out`.
- A decision that goes through gives the study's new revision. Previews, counts and the pages above
  give its current one. `uploads` is the number of batches that it has ever had.

**Where the proofs stop.** They cover calls that return, and not a panic or a request that runs out
of time or memory. They trust the store to keep what's saved, sign-in for who the caller is and their
role, and the machine's clock for the time. They know a coin only by its name, so a misspelt name can
hide a contradiction. The proofs about answers cover the function that each route calls, such as
`die_list` or `accept_batch`, and not the route itself.

**Only tested,** mostly against a slow model or through the running server:

- That each route passes its request, such as `from`, to that function, and sends the answer as JSON.
- That a decision or a preview refuses any other parameter in its URL.
- That an upload stores what was sent, the spelling of coins' names, and the limits on sizes.
- That a preview's reply equals its decision's, and that its pages of contradictions keep one order.
- The lists of studies and batches, with their pages, and reading a batch back with its retractions
  and the pages of its restorations.
- Which refusal a bad request gets, and that batches' ids, which settle suspects' ties, go by upload.
- Accounts, including who becomes the chief, who can shut out whom, and `invited_by`. Recovering from
  a flood of invitations takes minutes to test, so run slow/flood.py by hand.
- Opening data from the release before there was a chief or retractions, with titles that would now
  be refused, restoring a retraction that the release before restorations stored, and moving an
  earlier release's restorations to the disk.
- That uploads are refused while reads and decisions still have room, even in a flood of them.
- That keys take no memory, and that a repeat gets its first reply. slow/growing.py and
  slow/no_key_limit.py take minutes, so run those by hand.
- Crashes, retries, simultaneous decisions, a crowd of reads and a study of the largest size.
