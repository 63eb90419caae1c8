// The search server, which speaks Elasticsearch's API. This file has what all of its calls share,
// and each part has the calls for one job.
part search/creating, search/writing, search/searching, search/scrolling, search/switching

import json { Json }
import settings
import sha256
import system
import tasks
import web
import ./routes
import ./service { Problem }

pub type Server { api: web.Client }

pub fn Server.new(url: Url, take auth: web.Auth? = none) -> Server {
  Server { api: service.client(url, auth) }
}

pub fn from_settings() -> Server {
  url = settings.url("SEARCH_URL") else fail settings.invalid("SEARCH_URL", "isn't set")
  if not settings.has("SEARCH_USER") and not settings.has("SEARCH_PASSWORD") { return Server(url) }
  user = settings.text("SEARCH_USER") else fail settings.invalid("SEARCH_USER", "isn't set")
  Server(url, web.basic_from_env(user, "SEARCH_PASSWORD", url))
}

// ## Calls and replies

fn Server.send(self, path: Url, call: web.Request) -> web.SendResult {
  @api.send(path, web.Request { ..call, max_body: system.no_limit })
}

// Reads a successful reply, or else fails with the server's own explanation if it gave one.
fn reply<T: Json + Owned>(goal: Str, sent: web.SendResult) -> T {
  if sent is :response(response) and response.ok() {
    return response.parse_json<T>() catch e { fail cannot(goal, e.operator_message()) }
  }

  if explanation(sent) is some(reason) { fail cannot(goal, "{reason}") }
  fail cannot(goal, sent.describe())
}

data ErrorReply is Json { error: Explanation }
data Explanation { kind: Text, reason: Text? = none }
Explanation is Json { kind as "type" }

Explanation is Shown {
  fn text(self) -> Text {
    if @reason is some(reason) { "{@kind}: {reason}" } else { @kind }
  }
}

fn explanation(sent: web.SendResult) -> Explanation? {
  :response(response) = sent else return none
  (try json.try_decode<ErrorReply>(response.lossy_text())).error
}

fn cannot(goal: Str, reason: Str) -> Problem { Problem { message: "can't {goal}: {reason}" } }

// ## Partial replies

data Shards { failed: Int, total: Int? = none, successful: Int? = none }

// A shard that's offline may not count as failed.
spec fn Shards.all_answered(self) -> Bool { @failed <= 0 and @successful == @total }

fn Shards.require_none_failed(self, goal: Str) {
  if @failed > 0 { fail cannot(goal, "part of the index didn't answer") }
}

fn Shards.require_all(self, goal: Str) {
  @require_none_failed(goal)
  if @successful != @total { fail cannot(goal, "part of the index is offline") }
}

// A search or a scroll can also be cut short by the server's time limit.
fn require_all_searched(goal: Str, shards: Shards, timed_out: Bool) {
  shards.require_all(goal)
  if timed_out { fail cannot(goal, "the server ran out of time") }
}
