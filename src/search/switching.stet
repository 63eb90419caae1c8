// Finds the index that has the public name, and moves the name to another.
part of search

data AliasedIndex is Json { aliases: Map<Text, Map<Text, json.RawJson>> }

// Returns the one index that the public name stands for.
pub fn Server.live_index(self, public_name: Str) -> Text {
  claim before web.Client.send(_, path, call) { routes.looks_up(call.method, path, public_name) }

  goal = "find the live index"
  sent = @send("/_alias/{public_name}", web.Request {})
  if sent.status() == 404 { fail cannot(goal, "there's no alias called {public_name}") }
  [index] = reply<Map<Text, AliasedIndex>>(goal, sent).entry_list()
    else fail cannot(goal, "{public_name} has to stand for exactly one index")

  // The trials wouldn't see what the public sees, and the switch would uncover what's hidden.
  for _, options in index.value.aliases {
    if options.has("filter") or options.has("search_routing") or options.has("index_routing") {
      fail cannot(goal, "{public_name} has a filter or routing, which a switch would drop")
    }
  }

  index.key
}

// The server may have made the switch, or may yet make it.
pub data Unconfirmed { message: Text }

// Moves the public name in one step. `must_exist` makes the server refuse all of it unless the name
// is still on `live`, so it's safe to repeat, and only one of two runs can win. If this fails with
// a Problem, the name wasn't moved.
pub fn Server.switch(self, public_name: Str, live: Str, fresh: FreshIndex) {
  claim before web.Client.send(_, path, call) {
    routes.looks_up(call.method, path, public_name) or routes.changes_aliases(call.method, path)
  }

  // **Rule 6.** It only succeeds on the server's word, and only a sure refusal is a Problem.
  claim if succeeds {
    (any reply<AliasChangeReply> returned answer { answer.acknowledged and not answer.errors })
      or Server.live_index(_, public_name) returned fresh.name
  }

  claim if fails Problem(_) {
    every web.Client.send returned sent { sent.shows_not_done() }
  }

  add = json.object().text("index", fresh.name).text("alias", public_name)
  sent = @change_aliases([removal(public_name, live), json.object().object("add", add).finish()])

  require_acknowledged("move {public_name}", sent) catch problem {
    if sent.shows_not_done() { fail problem }

    // Perhaps it's only the reply that was lost.
    current = @live_index(public_name) catch _ { fail Unconfirmed { message: problem.message } }
    if current != fresh.name { fail Unconfirmed { message: problem.message } }
  }
}

// ## Changes of aliases
//
// These also serve to take the public name off a new index.

data AliasChangeReply is Json { acknowledged: Bool, errors: Bool = false }

fn removal(alias: Str, index: Str) -> Text {
  remove = json.object().text("index", index).text("alias", alias).bool("must_exist", true)
  json.object().object("remove", remove).finish()
}

fn Server.change_aliases(self, actions: [Text]) -> web.SendResult {
  body = json.object().raw_list("actions", actions).finish()
  @send("/_aliases", web.Request { method: "POST", body: :json(body), effect: :repeatable })
}

fn require_acknowledged(goal: Str, sent: web.SendResult) {
  answer = reply<AliasChangeReply>(goal, sent)
  if not answer.acknowledged or answer.errors {
    fail cannot(goal, "the server didn't acknowledge it")
  }
}
