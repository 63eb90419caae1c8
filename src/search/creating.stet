// Creates the new index, and keeps the public name off it.
part of search

// An index that this run created. Every write takes one, so none can go to the live index.
pub type FreshIndex { pub readonly name: Text }

// **Rule 7.** What an index is created with. It has no place for aliases, which would make it
// public.
pub data Definition { settings: json.RawJson? = none, mappings: json.RawJson? = none }
pub Definition is Json

// `name` has to be unique, because an index that already has it is taken to be from an earlier
// attempt whose reply was lost.
pub fn Server.create_index(
  self,
  name: Str,
  definition: Definition,
  live: Str,
  public_name: Str,
) -> FreshIndex {
  claim before Server.set_up(_, index, _) { index == name and name != live }
  claim before Server.remove_name(_, _, index) { index.name == name and name != live }
  claim if succeeds { result.name == name and name != live }
  claim never uses network except [Server.set_up, Server.is_public, Server.remove_name]

  if name == live { fail cannot("create {name}", "that's the live index's name") }

  fresh = FreshIndex { name }
  @set_up(name, definition) catch problem {
    // The index may be there even so.
    is_seen = @is_public(public_name, fresh) catch _ { fail problem }
    fail if is_seen { @withdraw(public_name, fresh) } else { problem }
  }

  fresh
}

fn Server.set_up(self, name: Str, definition: Definition) {
  claim before web.Client.send(_, path, call) { routes.builds(call.method, path, name) }

  sent = @send("/{name}", web.Request { method: "PUT", body: :json(json.encode(definition)) })
  if explanation(sent)?.kind != "resource_already_exists_exception" {
    _ = reply<json.RawJson>("create {name}", sent)
  }

  // By default, the server forgets a deleted entry's version after a minute. A write that timed
  // out and arrived after that would revive the entry.
  setting = web.Request { method: "PUT", body: :json(`{"index.gc_deletes":"1h"}`) }
  _ = reply<json.RawJson>("configure {name}", @send("/{name}/_settings", setting))
}

// **Rule 7.** An index template on the server can give a new index an alias that nobody asked for.
pub fn Server.require_private(self, public_name: Str, fresh: FreshIndex) {
  claim never uses network except [Server.is_public, Server.remove_name]
  claim before Server.remove_name(_, _, index) { index == fresh }
  claim if succeeds {
    any reply<Map<Text, AliasedIndex>> returned named { not named.has(fresh.name) }
  }

  // **Rule 5.** A run doesn't stop here without trying to take the name off.
  claim if fails { Server.remove_name(_, public_name, fresh) called }

  is_seen = @is_public(public_name, fresh) catch problem {
    @remove_name(public_name, fresh) catch _ {}  // It's refused if the index hasn't got the name.
    fail problem
  }

  if is_seen { fail @withdraw(public_name, fresh) }
}

fn Server.is_public(self, public_name: Str, fresh: FreshIndex) -> Bool {
  claim before web.Client.send(_, path, call) { routes.looks_up(call.method, path, public_name) }

  sent = @send("/_alias/{public_name}", web.Request {})
  reply<Map<Text, AliasedIndex>>("build {fresh.name} out of sight", sent).has(fresh.name)
}

// Tries to take the public name off an index that was seen with it, and returns what to report.
fn Server.withdraw(self, public_name: Str, fresh: FreshIndex) -> Problem {
  cause = "the server put {fresh.name} under {public_name}, perhaps by an index template"
  @remove_name(public_name, fresh) catch _ {
    // Perhaps it's only the reply that was lost.
    may_be_public = @is_public(public_name, fresh) catch _ { true }
    if may_be_public {
      return Problem { message: "{cause}. It's still empty, so delete it and mend the template" }
    }
  }

  Problem { message: "{cause}. The name has been taken off it, so mend the template" }
}

fn Server.remove_name(self, public_name: Str, fresh: FreshIndex) {
  claim before web.Client.send(_, path, call) { routes.changes_aliases(call.method, path) }

  sent = @change_aliases([removal(public_name, fresh.name)])
  require_acknowledged("take {public_name} off {fresh.name}", sent)
}
