// A service that merges researchers' judgments about which coins share a die. NOTES.md lists the
// rules that must always hold.
import cores
import settings
import system
import server/auth
import server/config
import server/http
import server/members
import server/saved_state
import server/saved_state_disk
import server/slots
import ./accounts
import ./batches
import ./chief
import ./decisions
import ./findings
import ./order
import ./state { database, Role }
import ./studies
import ./uploads

// Keys are kept on disk, so a curator needn't be refused for having used many.
const store_options = saved_state.Options { max_idempotency_keys_per_caller: system.no_limit }

fn add_routes(edit router: http.Router<Text>) {
  accounts.add_routes(edit router)
  studies.add_routes(edit router)
  uploads.add_routes(edit router)
  batches.add_routes(edit router)

  // These work through all of a study's judgments.
  router.with(http.Options { max_body: 1 << 20, cpu: 10s }, group => {
    decisions.add_routes(edit group)
    findings.add_routes(edit group)
  })

  router.health("/healthz", () => true)
}

fn sign_in(request: http.SignInRequest) -> auth.SignIn<Text> {
  members.identify_caller(request, database.members())
}

fn main() {
  system.private_file_modes()  // so that this machine's other users can't read what it saves
  host = settings.host("HOST") else "127.0.0.1"
  port = settings.port("PORT") else 8080
  http_config = http.Config { max_body: 65_536, staff_role: Role.curator.rank }

  // Check the settings first, since opening the data may upgrade it, and that can't be undone.
  http_config.validate(host)
  with slots.Slots = slots.SlotTable.new(),
      saved_state.Store = saved_state_disk.open(database, store_options) {
    chief.appoint_from_settings()
    cores.each(config.core_count(port), _ => {
      http.serve(
        host,
        port,
        http_config,
        sign_in,
        http.coded_errors,
        add_routes,
        store: database.upkeep(),
        order: order.UploadsInTurn {},
      )
    })
  }
}
