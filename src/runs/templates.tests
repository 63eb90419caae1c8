// Whole runs: an index template on the server gives the new index the public name too soon.
import server/scenarios { Behavior, Peers, run_command, set_peer_behavior }
import ../scenes { Servers, plan, small_web }

with scenarios
with Peers = Servers {}

test "a new index that the server itself made public loses the name, and gets no entry" {
  small_web.with_plan(plan(limits: `{"total_percent": 0}`)).play(() => {
    Peers.search.has_public_template = true
    run = run_command(each("plan.json", "plan.json --dry-run"))
    [_, name] = Peers.search.indexes.keys() else panic("one index was created")
    expect run.exit_code == 3 and run.stderr.contains("{name} under pages")
    expect Peers.search.indexes[name].documents.is_empty() and Peers.search.public_index == "live"
    expect Peers.search.also_public.is_empty()
    expect run.stderr.ends_with("The name has been taken off it, so mend the template\n")
  })
}

test "if the name can't be taken off, the user is told to delete the new index" {
  small_web.play(() => {
    Peers.search.has_public_template = true
    set_peer_behavior("search", Behavior { path: "/_aliases", response: each(:status(403), :drop) })
    run = run_command("plan.json")
    [name] = copy Peers.search.also_public else panic("one index was created")
    expect run.exit_code == 3 and Peers.search.indexes[name].documents.is_empty()

    // The HTTP client logs a dropped connection before this.
    expect run.stderr.lines().last()
      == "changeover: not switched: the server put {name} under pages, perhaps by "
        + "an index template. It's still empty, so delete it and mend the template"
  })
}

test "whichever reply is unreadable, a run leaves the public name on one index" {
  small_web.play(() => {
    has_template = each(false, true)
    Peers.search.has_public_template = has_template
    Peers.garbled = each(1..=18)
    run = run_command("plan.json")
    expect Peers.requests.size <= 18 and Peers.search.also_public.is_empty()
    if has_template {
      expect run.exit_code == 3 and Peers.search.public_index == "live"
    }
  })
}

test "whatever fails, a run only says that the name has been taken off if it has" {
  small_web.play(() => {
    Peers.search.has_public_template = true
    run = simulate(() => run_command("plan.json"))
    scenarios.wait(1m)
    expect Peers.search.public_index == "live"
    if run.stderr.contains("taken off") { expect Peers.search.also_public.is_empty() }
  })
}
