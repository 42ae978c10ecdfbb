// Stores the cross-connect maps of transmission rings. NOTES.md lists the rules that must hold.

import cores
import settings
import system
import server/auth
import server/compression
import server/config
import server/http
import server/members
import server/saved_state
import ./access { Role }
import ./accounts
import ./circuits
import ./exports
import ./keys
import ./lists
import ./maps
import ./people
import ./rings
import ./room/register
import ./state { database }
import ./traces

// The one route that adds people is proved to take an admin's password. package.stet rules out the
// library's other ways.
claim never uses members.add_account except [people.add, members.add_admin_from_env]

// No route may be stopped for CPU time within a minute, which is the longest that a write may wait.
claim before http.serve(config: given) { given.cpu >= 60s }

fn add_routes(edit router: http.Router<Text>) {
  claim before http.Router.with(_, options, _) { options.cpu is none }

  accounts.add_routes(edit router)
  people.add_routes(edit router)
  rings.add_routes(edit router)
  keys.add_routes(edit router)
  router.with(access.people_and_keys, group => {
    maps.add_routes(edit group)
    circuits.add_routes(edit group)
    traces.add_routes(edit group)
    exports.add_routes(edit group)
    lists.add_routes(edit group)
  })

  router.health("/healthz", () => true)
}

fn sign_in(request: http.SignInRequest) -> auth.SignIn<Text> {
  members.identify_caller(request, database.members())
}

fn main() {
  system.private_file_modes()
  host = settings.host("HOST") else "127.0.0.1"
  port = settings.port("PORT") else 8080
  http_config = http.Config {
    max_body: 65_536,
    // The store has each write, however small, do a share of rewriting its log. After orders on a
    // large ring, a share can take seconds.
    cpu: 60s,
    // A reader's progress may only show every 256 KB, which takes almost this long at 2,400 bit/s.
    write_timeout: 15m,
    staff_role: Role.admin.rank,
    logged_params: ["ring", "node", "id"],
  }

  // Check the settings first, since opening the data may upgrade it, and that can't be undone.
  http_config.validate(host)

  // An order or a release may rewrite every map of a full ring, which is up to about 110 MiB.
  with saved_state.Store = database.open(saved_state.Options { max_change_bytes: 256 << 20 }),
      register.Running = register.Register() {
    members.add_admin_from_env("ADMIN_NAME", "ADMIN_PASSWORD", database, Role.admin.rank)
    cores.each(config.core_count(port), _ => {
      http.serve(
        host,
        port,
        http_config,
        sign_in,
        http.coded_errors,
        add_routes,
        store: database.upkeep(),
        order: compression.Gzipped(),
      )
    })
  }
}
