// What the calls to the crawler and to the search server have in common.
import web

// Why the work can't go on, in words for the user.
pub data Problem { message: Text }

// A rebuild is long, so it waits out a server's restart instead of starting again. Every call that
// this program makes is safe to repeat, even after a 500, though a scroll has to check for gaps.
pub fn client(url: Url, take auth: web.Auth?) -> web.Client {
  retry = web.Retry {
    max_attempts: 8,
    statuses: [429, 500, 502, 503, 504],
    first_delay: 1s,
    max_delay: 30s,
    budget: false,
    keep_last_response: true,
  }

  web.Client { site: web.site(url), auth, timeout: 60s, retry }
}
