// TOKENS=name:token,... recall-check --listen HOST:PORT --catalog FILE
//
// A hotline that decides whether an appliance is recalled. README.md describes its dialogue.
import cli
import net
import settings
import system
import tasks
import server/config
import server/listener
import server/saved_state
import ./catalog { Catalog }
import ./catalog_file { CatalogFile, Digest }
import ./gaps
import ./session { Session }
import ./startup
import ./state { database }
import ./talk

// A case is saved only by `Session.run`, whose claims say what each command may save, and by
// `startup.reassess`.
claim never uses saved_state.Database.change except [
  state.save_new,
  state.save_edit,
  state.save_digest,
  state.save_first_remedies,
]

claim never uses state.save_new except [Session.run]
claim never uses state.save_edit except [Session.run, startup.reassess]
claim never uses startup.reassess except [startup.adopt_catalog]
claim before startup.adopt_catalog { not serve called }
claim never uses state.save_digest except [startup.adopt_catalog]
claim never uses state.save_first_remedies except [startup.adopt_catalog]

// No operator gets a reply while a case may go by another catalog.
claim before Session.run(_, used, _) {
  last startup.adopt_catalog(adopted, _) returned _ and identical(adopted, used)
}

data Options is cli.Cli {
  listen: net.Address,  // where operators connect
  catalog: cli.File,    // the production runs and the recalls, in JSON
}

// The exit code is 2 for a bad setting, 3 if the data is in use, 4 if it's damaged, and 1 for any
// other failure.
fn main() {
  system.private_file_modes()  // Cases have callers' names and addresses.
  options = cli.read<Options>("recall-check")
  tokens = config.tokens_from_env("TOKENS")
  (records, digest) = load_catalog(options.catalog.path())
  Log.line("loaded {records.runs.size} runs and {records.recalls.size} recalls")
  gaps.warn(records)
  with saved_state.Store = database.open() {
    database.upkeep().run(() => {
      startup.adopt_catalog(records, digest)
      serve(options.listen, tokens, records)
    })
  }
}

fn load_catalog(path: Path) -> (Catalog, Digest) {
  file = settings.json_file<CatalogFile>(path)
  records = file.to_catalog() catch mistake {
    fail config.exit_error(2, "in the catalog, {mistake.place} {mistake.problem}")
  }

  (records, file.digest())
}

fn serve(address: net.Address, tokens: config.Tokens, records: Catalog) {
  has_listened = listener.serve(
    address.host,
    address.port,
    talk.options,
    port => Console.line("listening on {address.line_with_port(port)}"),
    connection => talk.handle_connection(edit connection, tokens, records),
    talk.send_goodbye,
  )
  if not has_listened { tasks.quit(1) }
}
