// Creates the new index, and keeps the public name off it.
part of search

// An index that this run created. Every write takes one, so none can go to the live index.
pub type FreshIndex { pub readonly name: Text }

// **Rule 7.** What an index is created with. It has no place for aliases, which would make it
// public.
pub data Definition { settings: json.RawJson? = none, mappings: json.RawJson? = none }
pub Definition is Json

// Creates an empty index that hasn't got the public name. An index template on the server can give
// it that name unasked, and then this tries to take the name off, and fails.
//
// `name` has to be unique, because an index that already has it is taken to be from an earlier
// attempt whose reply was lost.
pub fn Server.create_index(
  self,
  name: Str,
  definition: Definition,
  live: Str,
  public_name: Str,
) -> FreshIndex {
  // **Rule 5.** Only the new index is changed, and it isn't the live one.
  claim before Server.set_up(_, index, _) { index == name and name != live }
  claim before Server.remove_name(_, _, index) { index.name == name and name != live }
  claim if succeeds { result.name == name and name != live }
  claim never uses network except [Server.set_up, Server.look_for_name, Server.remove_name]

  // **Rule 7.** After the set-up, a lookup of the public name came back without the new index.
  claim before Server.look_for_name(_, _, _) { Server.set_up called }
  claim before Server.set_up(_, _, _) { Server.look_for_name never called }
  claim if succeeds {
    any reply<Map<Text, AliasedIndex>> returned named { not named.has(name) }
  }

  // **Rule 5.** Once the index is set up, a run doesn't stop here without trying to take the name
  // off.
  claim if fails {
    Server.set_up never returned _ or Server.remove_name(_, public_name, FreshIndex { name }) called
  }

  if name == live { fail cannot("create {name}", "that's the live index's name") }

  // A set-up that fails may have created the index even so, so the name is looked for either way.
  var set_up_problem: Problem? = none
  @set_up(name, definition) catch problem { set_up_problem = problem }

  fresh = FreshIndex { name }
  match (@look_for_name(public_name, fresh), set_up_problem) {
    (:absent, none) => fresh

    // The template has to be mended before any run can work, so it's named before another problem.
    (:present, _) => {
      is_withdrawn = @withdraw(public_name, fresh)
      fail template_problem(public_name, fresh, is_withdrawn)
    }

    // Nothing shows that the index has the name, or even that it exists.
    (:absent | :unknown(_), some(problem)) => fail problem

    // The index exists and may have the name. If it hasn't, the server just refuses the removal.
    (:unknown(problem), none) => {
      @remove_name(public_name, fresh) catch _ {}
      fail problem
    }
  }
}

fn Server.set_up(self, name: Str, definition: Definition) {
  claim before web.Client.send(_, path, call) { routes.builds(call.method, path, name) }

  sent = @send("/{name}", web.Request { method: "PUT", body: :json(json.encode(definition)) })
  if explanation(sent)?.kind != "resource_already_exists_exception" {
    _ = reply<json.RawJson>("create {name}", sent)
  }

  // By default, the server forgets a deleted entry's version after a minute. A write that timed
  // out and arrived after that would revive the entry.
  setting = web.Request { method: "PUT", body: :json(`{"index.gc_deletes":"1h"}`) }
  _ = reply<json.RawJson>("configure {name}", @send("/{name}/_settings", setting))
}

// Whether the new index has the public name. It's unknown if the lookup failed.
type Sighting = present | absent | unknown(Problem)

fn Server.look_for_name(self, public_name: Str, fresh: FreshIndex) -> Sighting {
  claim before web.Client.send(_, path, call) { routes.looks_up(call.method, path, public_name) }

  sent = @send("/_alias/{public_name}", web.Request {})
  named = reply<Map<Text, AliasedIndex>>("build {fresh.name} out of sight", sent) catch problem {
    return :unknown(problem)
  }

  if named.has(fresh.name) { :present } else { :absent }
}

// Tries to take the public name off the new index, and returns whether it's known to be off.
fn Server.withdraw(self, public_name: Str, fresh: FreshIndex) -> Bool {
  @remove_name(public_name, fresh) catch _ {
    // Perhaps it's only the reply that was lost.
    return @look_for_name(public_name, fresh) is :absent
  }

  true
}

fn Server.remove_name(self, public_name: Str, fresh: FreshIndex) {
  claim before web.Client.send(_, path, call) { routes.changes_aliases(call.method, path) }

  sent = @change_aliases([removal(public_name, fresh.name)])
  require_acknowledged("take {public_name} off {fresh.name}", sent)
}

fn template_problem(public_name: Str, fresh: FreshIndex, is_withdrawn: Bool) -> Problem {
  cause = "the server put {fresh.name} under {public_name}, perhaps by an index template"
  remedy = if is_withdrawn {
    "The name has been taken off it, so mend the template"
  } else {
    "It's still empty, so delete it and mend the template"
  }

  Problem { message: "{cause}. {remedy}" }
}
