// The server's routes.
import server/backend
import server/http
import server/verbs { Verbs }
import ./account
import ./account_mail
import ./mail_settings
import ./my_profile
import ./matchmakers
import ./ruling_out
import ./browsing
import ./suggesting
import ./introductions
import ./birthdays
import ./news
import ./reminder_mail
import ./photos
import ./people
import ./reset
import ./state { database }

// No call's arguments are logged, since even an id would say who was suggested to whom.
pub fn config() -> http.Config { http.Config {} }

// A file's add_routes serves its queries and mutations.
pub fn add(edit router: backend.Router) {
  account.add_routes(edit router)
  my_profile.add_routes(edit router)
  matchmakers.add_routes(edit router)
  ruling_out.add_routes(edit router)
  browsing.add_routes(edit router)
  suggesting.add_routes(edit router)
  introductions.add_routes(edit router)
  photos.add_routes(edit router)
  people.add_routes(edit router)
  reset.add_routes(edit router)
  router.stream("GET /photos/:id", photos.send)
  backend.add_sign_out(edit router, database)
  router.background(() => mail_settings.warn_if_wrong())
  router.background(() => account_mail.send_codes(database))
  router.background(() => account_mail.send_links(database))
  router.background(() => news.send_all())
  router.background(() => birthdays.watch())
  router.background(() => reminder_mail.watch())
  router.background(() => reminder_mail.send_all())
}

// Says who sent each request.
pub fn identify(request: backend.Credentials) -> backend.Identity {
  backend.identify(request, database.members())
}
