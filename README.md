# Coin Die Study Intake

An HTTP service that merges researchers' judgments about which ancient coins share a die.
Researchers upload batches of judgments. The service sorts the coins into die groups, shows each
contradiction with a shortest chain of judgments, and links front and back dies into chains of
production. A curator previews, accepts and withdraws batches.

## Run it

    stet build
    CURATOR_NAME=clara CURATOR_PASSWORD='a long password' tmp/main

That adds the head curator, listens on `HOST` (127.0.0.1) and `PORT` (8080), and keeps its data in
the folder `DATA` (data). In another shell:

    call() { curl -s "127.0.0.1:8080$1" -H "Authorization: Bearer $TOKEN" ${2:+--json "$2"}; echo; }
    field() { sed "s/.*\"$1\":\"\([^\"]*\)\".*/\1/"; }

    TOKEN=$(curl -s 127.0.0.1:8080/login -d 'name=clara&password=a long password' | field token)
    STUDY=/studies/$(call /studies '{"title": "Carnuntum"}' | field id)
    BATCH=$STUDY/batches/$(call $STUDY/batches '{"title": "Tray 1", "judgments": [
      {"a": "RÖ 1", "b": "RÖ 2", "side": "front", "verdict": "same"},
      {"a": "RÖ 2", "b": "RÖ 3", "side": "front", "verdict": "same"},
      {"a": "RÖ 1", "b": "RÖ 3", "side": "front", "verdict": "different"},
      {"a": "RÖ 2", "b": "RÖ 3", "side": "back", "verdict": "same"}]}' | field id)

    call $BATCH/accept/preview '{}'                          # judgments 0 and 1 contradict 2
    call $BATCH/accept '{"leave_out": [1], "revision": 0}'   # 2 front dies, 2 back dies, 1 chain
    call $STUDY/chains
    call $BATCH/withdraw '{}'

## API

Bodies are JSON. Members send `Authorization: Bearer TOKEN`. A write that repeats an
`Idempotency-Key` isn't done again. An error is `{"error": CODE, "message": …}`.

| Request | Who | Body, and what it does |
|-|-|-|
| `POST /members` | curator | `{name, role}` invites a `researcher` or a `curator`, and returns a `code` to hand over |
| `POST /join` | anyone | `{code, password}` |
| `POST /login` | anyone | `{name, password}` returns a `token` |
| `POST /logout`, `POST /password` | member | The second takes `{password, new_password}` |
| `GET /members`, `DELETE /members/:id` | curator | Lists members, whose `role` is 0 (researcher), 1 (curator) or 2 (head curator), or shuts out one of a lower role |
| `POST /studies` | curator | `{title}` opens a study, usually of one mint |
| `GET /studies`, `GET STUDY` | member | Lists studies, or gives one's `revision` and `counts` |
| `POST STUDY/batches` | member | `{title, judgments}` uploads a pending batch |
| `GET STUDY/batches`, `GET BATCH` | member | Lists batches, or gives one's judgments, each with its `index` from 0 |
| `POST BATCH/accept` | curator | `{leave_out?, revision?}` accepts all but the listed indexes |
| `POST BATCH/withdraw` | curator | `{revision?}` withdraws an accepted batch, or turns down a pending one |
| `POST BATCH/accept/preview`, `POST BATCH/withdraw/preview` | member | The same bodies, and nothing is saved |
| `GET STUDY/dies/front`, `GET STUDY/dies/back` | member | The accepted die groups |
| `GET STUDY/chains` | member | The accepted chains of production |
| `GET STUDY/contradictions` | member | Those among the accepted and all the pending judgments together |

- **A decision or a preview returns `changes`:** the counts `before` and `after`, and the
  `removed_chains` and `added_chains`. A chain that's altered is in both. A chain is a list of
  `pairings`, each a `front` die, a `back` die and the `coins` that they struck.
- **Or it returns `contradictions`,** with status 409 for an acceptance and 200 for its preview.
  Each of their `items` has the `judgment` that calls two coins different, and the `chain` of "same"
  judgments that leads from one to the other. Each judgment gives its `batch` and `index`.
- **Send a preview's `revision` with the decision,** and it gets 409 `study_changed` if any other
  decision has come between.
- **If a list has a `next`,** ask again with `?from=NEXT` for more. For the rest of a refused
  acceptance's contradictions, ask its preview. If `revision` changes between pages, the list may
  have shifted, so start it again. A study's contradictions also shift with an upload, so their
  pages have a count of `uploads` to watch as well.

## What's proved, and what isn't

Proved, for any list of judgments, of each call that returns:

- Two coins share a die if, and only if, a chain of "same" judgments on that side connects them.
- The search for contradictions finds each "different" judgment whose coins are connected, and no
  other. Its pages skip none, and each chain is a real one, with no shorter one possible.
- If that search finds nothing, no two coins that were judged different share a die.
- With some judgments taken away, two coins share a die just where the remaining ones connect them.
  That never joins two groups, or brings a contradiction.

Checked at run time, before any change is saved: the accepted judgments have no contradiction, only
a curator decides, each decision changes the revision, and no uploaded judgment is altered or lost.

Only tested: gathering the right judgments from the stored batches, citing them in replies, the
lists of groups, the counts and chains of production, and that a preview matches its decision, mostly
against a slow model. So are accounts, coins' spellings, crashes, retries, simultaneous decisions
and a study of the largest size.
