// The user's plan for a changeover, which README.md describes.
import json { Json }
import settings
import ./addresses { Hosts, Parameters }
import ./losses { Limits }
import ./search { Definition }
import ./trials { Trial }

pub data Config {
  public_name: PublicName,
  trials: Trials,
  search_fields: Fields = ["title^2", "text"],
  processing: Processing = Processing {},
  index: Map<Text, json.RawJson>? = none,
  loss_limits: Limits?? = none,
} where loss_limits is not some(none), "loss_limits can't be null"

pub Config is Json

pub fn Config.limits(self) -> Limits? { try @loss_limits }

// The keys of `index` and `loss_limits` are checked here, because the library's message wouldn't
// name an unknown one.
pub fn load(plan: Path) -> Config {
  // **Rule 7.** A plan that asks for aliases is refused.
  claim if succeeds and result.index is some(index) {
    every key, _ in index { key == "settings" or key == "mappings" }
  }

  config = settings.json_file<Config>(plan)
  if config.index is some(given) {
    for key, _ in given {
      if key is not "settings" | "mappings" {
        fail settings.invalid("index", "can only have settings and mappings, not {key}")
      }
    }
  }

  if config.limits() is some(limits) and limits.unknown_keys.value.keys() is [key, ..] {
    fail settings.invalid("loss_limits", "has no key called {key}")
  }

  config
}

pub data Processing {
  skipped_elements: List<Text> = ["nav", "footer"],
  ignored_parameters: Parameters = Parameters(["utm_*", "fbclid", "gclid"]),
  preferred_hosts: Hosts = Hosts.empty(),
  min_mirror_chars: Size = 100,
  obey_noindex: Bool = false,
}
  where skipped_elements.all(name => is_plain_name(name) and not name.has('.')),
    "skipped_elements takes lowercase names such as nav"

// A comma or a star would make the name stand for several indexes.
pub type PublicName = Text
  where is_plain_name(it), "must be a lowercase letter, then letters, digits, -, _ or ."

pub type Trials = List<Trial> where not it.is_empty(), "needs at least one search"
pub type Fields = List<Text> where not it.is_empty(), "needs at least one field"

fn is_plain_name(name: Str) -> Bool {
  name.get(0) is some('a'..='z')
    and name.bytes.all(c => c is 'a'..='z' | '0'..='9' | '-' | '_' | '.')
}

// The settings and mappings with which the fresh index is created.
pub fn Config.index_definition(self) -> Definition {
  if @index is some(given) {
    return Definition { settings: given.get("settings"), mappings: given.get("mappings") }
  }

  properties = json.object()
    .raw("url", `{"type":"keyword","ignore_above":2048}`)
    .raw("title", `{"type":"text"}`)
    .raw("text", `{"type":"text"}`)
  Definition { mappings: json.object().object("properties", properties).finish_raw() }
}
