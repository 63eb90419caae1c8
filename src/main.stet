// changeover PLAN [--dry-run] [--lost FILE]
//
// CRAWLER_URL and SEARCH_URL say where the two servers are.
import cli
import io
import settings
import system
import web
import ./changeover
import ./config
import ./crawler
import ./search
import ./service

// **Rule 4.** There's no way to the switch but the one that's proved to wait for the trials.
claim never uses search.Server.switch except [changeover.run]

// **Rule 5.** Every call is made during the run, by a function that claims what it may send.
claim never uses network except [changeover.run]
claim never uses network except [crawler.Crawler.get, web.Client.send]

claim never uses network except [
  crawler.Crawler.get,
  search.Server.live_index,
  search.Server.count,
  search.Server.find,
  search.Server.read_all,
  search.Server.create_index,
  search.Server.write,
  search.Server.refresh,
  search.Server.switch,
]

// The run is given the plan that was read, and the options that the command line has.
claim before changeover.run(plan, _, _, is_dry_run, lost_file) {
  (any config.load returned loaded { identical(plan, loaded) })
    and any cli.read<Options> returned options {
      is_dry_run == options.dry_run and (lost_file is none) == (options.lost is none)
    }
}

// Rebuilds the search index beside the live one, and switches to it if the trial searches pass.
data Options {
  plan: cli.File,   // a JSON file with the public name and the trial searches
  dry_run: Bool,    // build the index and compare it, but don't switch
  lost: cli.File?,  // list every lost entry in this file, if the plan has loss_limits
}

Options is cli.Cli { plan as "PLAN", lost as "--lost FILE" }

fn complain(exit_code: u8, message: Str) -> u8 {
  io.report(exit_code, "changeover: {system.unquoted_line(message)}")
}

fn load_plan(options: Options) -> config.Config {
  plan = config.load(options.plan.path())
  if options.lost is not none and plan.limits() is none {
    fail settings.invalid("--lost", "needs loss_limits in the plan")
  }

  plan
}

fn main() -> u8 {
  // **Rule 6.** The exit code says how the switch ended.
  claim if search.Server.switch returned _ { result is 0 | 5 | 6 }
  claim if result is 5 | 6 { search.Server.switch returned _ }
  claim (result == 4) == search.Server.switch failed search.Unconfirmed(_)
  claim if result == 0 {
    search.Server.switch returned _ or every cli.read<Options> returned given { given.dry_run }
  }

  options = cli.read<Options>("changeover") catch e { return cli.report(e) }
  (plan, store, server) = {
    (load_plan(options), crawler.from_settings(), search.from_settings())
  } catch e {
    return io.report(2, "changeover: {e}")
  }

  changeover.run(plan, store, server, options.dry_run, options.lost?.path()) catch e {
    return match e {
      changeover.Setback(:essential_missing) =>
        complain(1, "not switched: an essential result is missing")
      changeover.Setback(:empty_index) => complain(1, "not switched: the new index is empty")
      changeover.Setback(:too_many_lost) =>
        complain(1, "not switched: too many pages would be lost")
      service.Problem(problem) => complain(3, "not switched: {problem.message}")
      search.Unconfirmed(doubt) =>
        complain(4, "perhaps switched, so check the alias: {doubt.message}")
      changeover.Setback(:switched_but_behind(problem)) =>
        complain(5, "switched, but behind the crawler: {problem.message}")
      changeover.Setback(:switched_but_unchecked(problem)) =>
        complain(5, "switched, but couldn't be checked: {problem.message}")
      changeover.Setback(:switched_but_essential_missing) =>
        complain(6, "switched, but an essential result is missing")
      changeover.Setback(:switched_but_empty) => complain(6, "switched, but the index is empty")
      changeover.Setback(:switched_but_too_many_lost) =>
        complain(6, "switched, but too many pages were lost")
    }
  }

  0
}
