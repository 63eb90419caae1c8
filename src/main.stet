// changeover PLAN [--dry-run]
//
// CRAWLER_URL and SEARCH_URL say where the two servers are.
import cli
import io
import system
import web
import ./changeover
import ./config
import ./crawler
import ./search
import ./service

// **Rule 4.** There's no way to the switch but the one that's proved to wait for the trials.
claim never uses search.Server.switch except [changeover.run]

// **Rule 5.** No call gets around the claims about what's sent.
claim never uses network except [web.Client.send, crawler.Crawler.get]
claim never uses network except [changeover.run]

// The run is given the plan that was read, and is a dry run just if the command line says so.
claim before changeover.run(plan, _, _, is_dry_run) {
  (any config.load returned loaded { identical(plan, loaded) })
    and any cli.read<Options> returned options { is_dry_run == options.dry_run }
}

// Rebuilds the search index beside the live one, and switches to it if the trial searches pass.
data Options {
  plan: cli.File,  // a JSON file with the public name and the trial searches
  dry_run: Bool,   // build the index and compare it, but don't switch
}

Options is cli.Cli { plan as "PLAN" }

fn complain(exit_code: u8, message: Str) -> u8 {
  io.report(exit_code, "changeover: {system.unquoted_line(message)}")
}

fn main() -> u8 {
  options = cli.read<Options>("changeover") catch e { return cli.report(e) }
  (plan, store, server) = {
    (config.load(options.plan.path()), crawler.from_settings(), search.from_settings())
  } catch e {
    return io.report(2, "changeover: {e}")
  }

  changeover.run(plan, store, server, options.dry_run) catch e {
    return match e {
      changeover.Setback(:essential_missing) =>
        complain(1, "not switched: an essential result is missing")
      changeover.Setback(:empty_index) => complain(1, "not switched: the new index is empty")
      service.Problem(problem) => complain(3, "not switched: {problem.message}")
      search.Unconfirmed(doubt) =>
        complain(4, "perhaps switched, so check the alias: {doubt.message}")
      changeover.Setback(:switched_but_behind(problem)) =>
        complain(5, "switched, but behind the crawler: {problem.message}")
    }
  }

  0
}
