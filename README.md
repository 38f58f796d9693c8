# Coin Die Study Intake

Ancient coins were struck by hand between two engraved stamps called *dies*, one for the front and
one for the back. Scholars study a mint by working out which of its coins came from the same die.

This HTTP service collects that work. A researcher uploads a *batch* of *judgments*, each of which
says that two coins' fronts, or their backs, came from the "same" die or from "different" dies. A
curator accepts the batch into a *study*, which usually covers one mint and shares nothing with other
studies. The service then sorts the coins into one group for each die, and counts the dies. It refuses
any decision that would put two coins that are judged different in one group.

The word "chain" has two meanings, both here and in the API:

- A **chain of production** is a set of dies that were used together. A front die and a back die that
  struck the same coin are a *pairing*, and pairings that share a die belong to one chain.
- A **chain of judgments** explains a *contradiction*. If A is judged the same as B, and B the same as
  C, then those two judgments are a chain that contradicts "A is different from C".

## Run a study

Build the server, and start it with a name and a password for its first curator:

    stet build
    CURATOR_NAME=clara CURATOR_PASSWORD='a long password' tmp/main

In another shell, log in, open a study and upload a batch:

    call() { curl -s "127.0.0.1:8080$1" -H "Authorization: Bearer $TOKEN" ${2:+--json} ${2:+"$2"}; echo; }
    field() { sed "s/.*\"$1\":\"\([^\"]*\)\".*/\1/"; }

    TOKEN=$(curl -s 127.0.0.1:8080/login -d 'name=clara&password=a long password' | field token)
    STUDY=/studies/$(call /studies '{"title": "Carnuntum"}' | field id)
    BATCH=$STUDY/batches/$(call $STUDY/batches '{"title": "Tray 1", "judgments": [
      {"a": "RÖ 1", "b": "RÖ 2", "side": "front", "verdict": "same"},
      {"a": "RÖ 2", "b": "RÖ 3", "side": "front", "verdict": "same"},
      {"a": "RÖ 1", "b": "RÖ 3", "side": "front", "verdict": "different"},
      {"a": "RÖ 2", "b": "RÖ 3", "side": "back", "verdict": "same"}]}' | field id)

The batch is now *pending*. A preview shows that its judgments 0 and 1 contradict judgment 2. The
service never chooses which to drop, so the curator leaves one out and accepts the rest. Each decision
raises the study's `revision`, and sending the preview's makes sure that nothing has changed since.

    call $BATCH/accept/preview '{}'                          # 1 contradiction, at revision 0
    call $BATCH/accept '{"leave_out": [1], "revision": 0}'   # 2 front dies, 2 back dies, 1 chain
    call $STUDY/chains                                       # that chain of production
    call $BATCH/withdraw '{}'                                # no coins are left

### If a batch is refused

The slip may be in a batch that's already accepted. This example goes on in the same shell:

    EARLIER=$(call $STUDY/batches '{"title": "Tray 2", "judgments": [
      {"a": "A", "b": "B", "side": "front", "verdict": "same"},
      {"a": "B", "b": "C", "side": "front", "verdict": "same"},
      {"a": "C", "b": "D", "side": "front", "verdict": "same"}]}' | field id)
    call $STUDY/batches/$EARLIER/accept '{}'
    TRAY=$STUDY/batches/$(call $STUDY/batches '{"title": "Tray 3", "judgments": [
      {"a": "A", "b": "C", "side": "front", "verdict": "different"},
      {"a": "B", "b": "D", "side": "front", "verdict": "different"},
      {"a": "A", "b": "D", "side": "front", "verdict": "different"}]}' | field id)

    call $TRAY/accept '{}'   # 409, with 3 contradictions

The refusal lists `suspects`, which are the "same" judgments behind the most contradictions. The first
is index 1 of the earlier batch, B=C, which `clears` all three. That only says where to look, so compare
the two coins again. If it was a slip, *retract* it as you accept the new batch:

    MEND='"retract": [{"batch": "'$EARLIER'", "index": 1}], "reason": "Die break differs"'
    call $TRAY/accept/preview "{$MEND}"            # revision 3, and 1 front die would become 2
    call $TRAY/accept "{$MEND, \"revision\": 3}"
    call $STUDY/batches/$EARLIER                   # who retracted it, when and why

If the preview still has contradictions, go on with its new suspects. A suspect in the new batch itself
goes in `leave_out`. If there are none, then no single "same" judgment would clear anything, so read the
chains of judgments.

### If the wrong judgment was retracted

*Restore* it, and it's accepted again under its own batch and index. That's refused while accepted
judgments contradict it, as Tray 3 does here:

    UNDO='{"restore": [{"batch": "'$EARLIER'", "index": 1}]}'
    call $STUDY/restore "$UNDO"    # 409, with 3 contradictions
    call $TRAY/withdraw '{}'
    call $STUDY/restore "$UNDO"    # revision 6, and 2 front dies become 1
    call $STUDY/batches/$EARLIER   # its earlier retraction, and who restored it

## API

Bodies are JSON, and members send `Authorization: Bearer TOKEN`. An error is
`{"error": CODE, "message": …}`. Below, `STUDY` is `/studies/:id` and `BATCH` is `STUDY/batches/:id`.
Every member can read every study. NOTES.md gives the limits and the smaller rules.

| Request | Who | Body, and what it does |
|-|-|-|
| `POST /studies` | curator | `{title}` opens a study |
| `GET /studies`, `GET STUDY` | member | Lists studies, or gives one's `revision` and `counts` |
| `POST STUDY/batches` | member | `{title, judgments}` uploads a pending batch |
| `GET STUDY/batches`, `GET BATCH` | member | Lists batches, or gives one's judgments, each with its `index` from 0 |
| `POST BATCH/accept` | curator | `{leave_out?, retract?, reason?, revision?}` accepts all but the indexes in `leave_out`, and retracts in the same decision |
| `POST BATCH/withdraw` | curator | `{revision?}` withdraws an accepted batch, or turns down a pending one |
| `POST STUDY/retract` | curator | `{retract, reason?, revision?}` takes back 1 to 1,000 accepted judgments, each given as `{batch, index}` |
| `POST STUDY/restore` | curator | `{restore, revision?}` puts back 1 to 1,000 retracted judgments, given the same way. One that isn't retracted, or whose batch is withdrawn, gets 409 `not_restorable` |
| Any of those four decisions, with `/preview` after its path | member | Takes the same body, and saves nothing |
| `GET STUDY/dies/front`, `GET STUDY/dies/back` | member | Lists the accepted die groups |
| `GET STUDY/chains` | member | Lists the accepted chains of production |
| `GET STUDY/contradictions` | member | Lists those among the accepted and all the pending judgments together |
| `POST /members` | curator | `{name, role}` invites a `researcher` or a `curator`, and returns a `code` to hand over |
| `POST /join` | anyone | `{code, password}` takes up an invitation |
| `POST /login` | anyone | `{name, password}` returns a `token` |
| `POST /logout`, `POST /password` | member | Ends a session, or changes the password with `{password, new_password}` |
| `GET /members` | curator | Lists all members, or with `?limit=N` a page of them. A `role` is 0 (researcher), 1 (curator) or 2 (head curator). `invited_by` names whoever gave their latest code, and is absent if the settings added them |
| `DELETE /members/:id` | curator | Shuts out a member who has a lower role or an unused code from the caller. The chief (see below) can shut out anyone else |

- **A decision or a preview returns `changes`.** They have the counts `before` and `after`, and the
  `removed_chains` and `added_chains` of production. A chain that's altered is in both. Each of a chain's
  `pairings` has a `front` die, a `back` die and the `coins` that they struck. `removed_coins` and
  `added_coins` have the coins that are in the study only before, and only after, in byte order. Any name
  makes a coin, so a misspelt one shows up there as a new coin.
- **Counts** have `coins`, `front_dies`, `back_dies`, `pairings` and `chains`. Their `unjudged_fronts`
  and `unjudged_backs` say how many of the coins no accepted judgment on that side names. Each such
  side counts as a die of its own, so a die count is the most that the accepted judgments allow.
- **An acceptance or a restoration may return `contradictions` instead,** with status 409, or 200 for
  its preview. Each of their `items` has the `judgment` that calls two coins different, and the `chain`
  of "same" judgments that leads from one to the other. Each judgment gives its `batch` and `index`.
- **Contradictions come with up to 20 `suspects`,** which are the same on every page. Each has a "same"
  `judgment`, and `clears`, which is how far `total` would fall if it alone were gone. The highest come
  first, and ties go to the earlier batch and then to the lower index. None is listed that clears nothing.
- **A batch has `retracted`,** which lists the indexes of its retracted judgments. In `GET BATCH`, each
  of those has `retracted` too, as `{by, at, revision, reason?}`. Both stay when the batch is withdrawn.
- **Restoring a judgment moves that record** to the end of its `earlier_retractions`, where it gains
  `restored`, as `{by, at, revision}`. One reply has at most 10,000 such entries, taken by index and
  then by revision. If it has a `next`, `?from=NEXT` gives the same batch and judgments with the
  following entries. A judgment's list may go on across pages, and is absent from one with none of it.
- **A decision's options go in its body.** It takes no query parameter, and a preview takes only
  `from`. Any other gets 400, with its name in `field`, and nothing is saved.
- **Send a preview's `revision` with the decision,** and it gets 409 `study_changed` if any other
  decision has come between.
- **If a list has a `next`,** ask again with `?from=NEXT` for more. For the rest of a refused
  decision's contradictions, ask its preview. If `revision` changes between pages, the list may
  have shifted, so start it again. A study's contradictions also shift with an upload, so their
  pages have a count of `uploads` to watch as well.
- **A write that repeats an `Idempotency-Key` isn't done again.** It gets the first reply, or 409
  `already_done` if that had a code or was over 1 MiB. A write that was refused saved nothing, so it
  does run again, and so does a login. A key lasts for 24 hours, even through a restart, and after that
  a repeat is a new request.

## What's proved, and what's only tested

`stet prove` checks the proofs, and `stet test --scripts` runs the tests.

**These are proved of every change that any route can save,** and are also checked before each save:

- No accepted judgments connect two coins that an accepted judgment calls different.
- Only a curator opens a study or makes a decision. Each decision raises its study's revision, which
  never goes back.
- A batch starts out pending and is accepted at most once, and withdrawing is final. Only an accepted
  judgment is retracted. Only a retracted one is restored, and not once its batch is withdrawn.
- No uploaded judgment is altered or lost. Each upload and decision is recorded with the member who made
  it and the time, and no such record is ever lost or rewritten.
- No new title or reason skips the check that it has something to see and no control character. The
  check itself is only tested.

**These are proved of all four decisions,** for any stored batches:

- A decision goes through unless its request is stale or invalid, or it would accept or restore
  judgments and leave a contradiction. If it's refused, it changes nothing.
- It adds or takes away just the judgments that it should, and adds one to the revision. It changes no
  other study, and no other batch's status, signatures or `left_out`.
- Each judgment that it retracts or restores gets one new record, and no other does. A retraction's has
  the request's reason.
- Taking judgments away joins no groups, and splits one only where the others no longer connect it.
- A decision and its preview each give the counts before and after, and just the chains of production
  and the coins that differ. Or else they give the contradictions that it would bring.

**These are proved of what a study shows,** for any stored batches:

- Its dies, counts and chains of production come from just its accepted judgments. Its contradictions
  come from those and the pending ones.
- Two coins share a die if, and only if, "same" judgments on that side connect them. They're in one
  chain of production if, and only if, "same" judgments on either side do. Each pairing has just the coins
  that share both of its dies, and every count is exact.
- Each contradiction is shown once, with a shortest chain of judgments, which are quoted as they're
  stored. Nothing else is shown as one.
- The suspects are the ones that clear the most, in the order given above, and each `clears` is exact.
- The pages of its dies, chains and contradictions give its current revision. If no decision or upload
  comes between them, they skip and repeat nothing.

The compiler also checks that no route can appoint a chief.

**The proofs have limits.** They cover calls that return, and not a panic or a request that runs out
of time or memory. They trust the store to keep what's saved, sign-in for who the caller is and their
role, and the machine's clock for the time. They know a coin only by its name, so a misspelt name can
hide a contradiction. Those about decisions and what a study shows cover the function that each route
calls, such as `accept_batch` or `die_list`, and not the route itself.

**The rest is only tested,** mostly against a slow model or through the running server:

- Each route passes its request to that function, and sends the answer as JSON. A bad request gets the
  right refusal, and so does a parameter in a decision's URL.
- A preview's reply equals its decision's, and its pages of contradictions keep one order.
- An upload stores what was sent, within the limits on sizes and with coins' names tidied. Batches' ids,
  which settle suspects' ties, go by upload.
- The lists of studies and batches are whole, and so is a batch that's read back with its history.
- Accounts work as described, including who becomes the chief and who can shut out whom.
- Data from earlier releases opens.
- Uploads are refused while reads and decisions still have the memory that they need. Keys take no
  memory, and a repeat gets its first reply.
- The server copes with crashes, retries, simultaneous decisions, crowds and studies of the largest size.

The three scripts in slow/ take minutes each, so run them by hand, as in `slow/flood.py tmp/main`.

## Running a server

The server listens on `HOST` (127.0.0.1) and `PORT` (8080), and keeps its data in the folder `DATA`
(data). `CURATOR_NAME` and `CURATOR_PASSWORD` add a *head curator*, who outranks the other curators.
There's no reset for a forgotten password, so invite that person again under a new name.

For a study of the largest size, give the server 1 GB of memory or more. Leave room on the disk for a
day's replies to idempotency keys, and for the 350 MB that the store holds in reserve. While the disk is
low, large replies aren't kept.

The server opens an earlier release's data, but that release may then refuse it, so take a backup first.

### If an upload gets 507

With `memory_full`, uploads have taken their share of the memory, and the rest is kept for reads and
decisions, which go on working. Nothing of that batch was stored. About 16 full studies fit in 1 GB,
each with 100,000 judgments and the longest names, and as many again in each further GB. Withdrawing
frees no memory, since a withdrawn batch is kept. So start the server again with more memory, as with
`STET_MEMORY=2G`, and send the batch again. Without that setting, the limit is the container's or the
machine's. With any other code, check the disk too.

Give it more memory also if an earlier release took more studies than that, or if curators go on to
add much to a full server, such as over 100,000 retractions with the longest reason, or a flood of
invitations. Past half of the memory, a repeat of a reply over 2,000 bytes gets `already_done`, and
the largest studies may get 413, 503 or 507.

### If a head curator's password is stolen

The head curator whom the settings added most recently is the *chief*. The chief can shut out any
other member, and nobody can shut out the chief. Data from before there was a chief gets one at the first
start. So whoever runs the server can always recover:

1. Start the server again with a new `CURATOR_NAME` and `CURATOR_PASSWORD`. That newcomer alone is
   now the chief. A name that's already a member's moves nothing, even if they're only invited or
   were shut out, so choose another if you can't log in.
2. Log in as the newcomer, and find the stolen account's `id` in `GET /members`. If the thief has
   made that list too long to send, add `?limit=1000` to read it in pages.
3. Send `DELETE /members/ID`. That ends the account's sessions, and voids the unused codes it gave out.
4. Members who have joined stay, so follow `invited_by` to any account that the thief made, and to
   those that it made in turn. Shut them out too.

To keep the thief from loading the server meanwhile, use a `HOST` and `PORT` that they can't reach.
If you get 507, they've filled its memory or its disk, so raise `STET_MEMORY` or free some of the disk.
