// Opening and listing studies.
import json { Json }
import server/http { Created, Reply, Request, Response, SignedIn, Staff }
import server/verbs { Verbs }
import ./pages { Cursor }
import ./state { database, NewTitle, Study }
import ./turns

pub fn add_routes(edit router: http.Router<Text>) {
  router.write("POST /studies", open)
  router.read("GET /studies", list)
}

data NewStudy is Json { title: NewTitle }
data StudyView is Json { id: Text, title: Text }

fn open(curator: Staff<Text>, request: Request, new: NewStudy) -> Response {
  database.write(request, curator, (state, tx) => {
    id = tx.new_id()
    state.studies.insert(id, Study { title: new.title })
    Created(StudyView { id, title: new.title }).respond()
  })
}

data StudyList is Json { studies: List<StudyView>, next: Text? }

fn list(_: SignedIn<Text>, request: Request, cursor: Cursor) -> StudyList {
  turns.read(request, state => {
    page = state.studies.all()
      .page(cursor.from, 100, (id, study) => StudyView { id, title: study.title })
    StudyList { studies: page.items, next: page.next }
  })
}
