// A profile's photo. The page crops and shrinks it first.
import calls
import server/backend { After, Request, Tx, User }
import server/backend_uploads { SavedFile }
import server/http
import ./profile { Photo }
import ./state { database, State }

export mutation set(_user: User, photo: calls.Upload<1_000_000>) -> After<NewPhoto, ()> {
  After(NewPhoto { photo })
}

data NewPhoto { photo: calls.Upload<1_000_000> }

NewPhoto is backend_uploads.Change {
  fn save(self, _user: User, edit db: State, edit tx: Tx, file: SavedFile) {
    db.set_photo(tx, Photo { file, set_at: tx.now })
  }
}

export mutation remove(edit db: State, edit tx: Tx) { db.set_photo(tx, none) }

pub fn send(caller: http.SignedIn<Text>, edit out: http.Stream, request: Request, id: Str) {
  folder = database.upload_folder()
  backend_uploads.send(
    request,
    caller,
    database.state(),
    folder,
    edit out,
    (db, user) => file_for(db, user, id),
  )
}

pub fn file_for(db: State, user: User, id: Str) -> SavedFile {
  claim if db.is_valid() { succeeds == (db.photo_for(user.id, id) is not none) }
  claim if db.is_valid() and succeeds {
    db.photo_for(user.id, id) is some(photo) and identical(photo.file, result)
  }

  claim if db.is_valid() and db.is_on_list_of(id, user.id) and id != user.id { fails }

  db.photo(db.member(user), id)?.file else fail calls.not_found()
}
