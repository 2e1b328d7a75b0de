// A population register that remembers what it used to believe. NOTES.md lists the rules that must
// always hold, and README.md says what checks each of them.
import cores
import settings
import system
import time { Date }
import server/auth
import server/config
import server/http
import server/saved_state
import ./addresses
import ./cases
import ./clock
import ./edits
import ./history
import ./household_moves
import ./residents
import ./state { database }

fn add_routes(edit router: http.Router<Text>) {
  residents.add_routes(edit router)
  addresses.add_routes(edit router)
  edits.add_routes(edit router)
  cases.add_routes(edit router)
  history.add_routes(edit router)
  household_moves.add_routes(edit router)
  router.background(clock.keep_closing_days)
  router.health("/healthz", () => true)
}

pub fn main() {
  system.private_file_modes()  // so that this machine's other users can't read what it saves
  host = settings.host("HOST") else "127.0.0.1"
  port = settings.port("PORT") else 8080
  staff = config.tokens_from_file(settings.path("STAFF_FILE") else "staff.txt")
  confirmed_date = settings.parsed("CONFIRM_DATE", Date.read, "a date such as 2027-03-01")
  http_config = http.Config { max_body: 65_536, logged_params: ["id"] }

  // Check the settings first, since opening the data may upgrade it, and that can't be undone.
  http_config.validate(host)
  with saved_state.Store = database.open() {
    if confirmed_date is some(date) { clock.confirm_date(date) }
    cores.each(config.core_count(port), _ => {
      http.serve(
        host,
        port,
        http_config,
        request => auth.by_token(request.bearer(), staff),
        http.coded_errors,
        add_routes,
        store: database.upkeep(),
      )
    })
  }
}
