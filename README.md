# csp
Combines what each component of a page needs to load into one compact `Content-Security-Policy` header. It removes sources that others cover, leaves out directives that can rely on their fallback, says why each entry is there, and reports needs that cancel each other or break your limits. It also helps you [roll out a tighter policy](#rolling-out-a-policy), with reports and a trial, and can add [fallbacks for old browsers](#fallbacks-for-old-browsers).

Add it to a Stet program with `stet add PATH_TO_THIS_FOLDER web/csp`.

```stet
import web/csp { Component, Limits, Nonce }

fn main() {
  components = [
    Component("layout", "default-src 'self'; script-src 'nonce'; object-src 'none'"),
    Component("map", "img-src https://*.tiles.example"),
    Component("preview", "img-src https://eu.tiles.example; font-src 'self'"),
  ]

  // Merge once, and keep the policy.
  policy = csp.merge(components, Limits("script-src 'self' 'nonce'", max_bytes: 4096))

  // Make a new nonce for each response. The header uses it up, so put it in the page first.
  nonce = Nonce.from_bytes(Random.bytes(16))
  Console.print("<script nonce=\"{nonce.token}\">start()</script>")
  Console.print("{csp.header_name}: {policy.header(nonce)}")

  for entry in policy.entries() { Console.print("{entry}") }
}
```
```text
<script nonce="…">start()</script>
Content-Security-Policy: default-src 'self'; script-src 'nonce-…' 'self'; img-src 'self' https://*.tiles.example; object-src 'none'
default-src 'self' - declared by layout; stands in for font-src 'self' (preview)
script-src 'nonce' - declared by layout
script-src 'self' - kept from default-src 'self' (layout)
img-src 'self' - kept from default-src 'self' (layout)
img-src https://*.tiles.example - declared by map; covers img-src https://eu.tiles.example (preview)
object-src 'none' - declared by layout
```
demo/main.stet is a longer example, with a component that is refused.

## Calls
| Call | What it does |
|-|-|
| `Component(name, declaration)` | Declares needs in the header's syntax, with `'nonce'` for the token. An unknown directive or keyword fails with `Invalid`, and so does `self` without quotes, `data` without its colon or a directive without a semicolon before it. A misspelled host can't be caught. |
| `component.add(:img_src, source)` | Adds exactly one source. Use it for text from a setting, which could otherwise hold a `;`. |
| `Limits(ceiling, max_bytes)` | Sets the widest sources that a need may ask for, and the size of the header's value. Both are optional. |
| `Reporting(address, group, samples)` | Says where browsers report what's blocked. The group is `csp` by default, and samples are off. A bad address or group fails with `Invalid`. |
| `merge(components, limits, reporting, fallbacks)` | Returns a `Policy`, or fails with `Rejected`, which lists every problem. The last three are optional, and fallbacks are off by default. |
| `Nonce.from_bytes(random)`, `Nonce.from_text(token)` | Makes a token of at least 16 bytes, or 22 characters. Keeping it random is up to you. |
| `policy.header(nonce)` | Returns the header's value. Leave the nonce out unless `policy.needs_nonce()`. |
| `policy.entries()` | Returns each source of the header with its reasons. They hold no token. |
| `headers(enforced, trial, nonce)` | Returns one response's headers, as names and values, for an enforced policy, a trial or both. |
| `compare(enforced, trial)` | Returns each `Loss` that the trial would bring. It needs no address and no nonce. |

A false wildcard fails with `Invalid` in a declaration, in `add` and in a ceiling. In place of `https://cdn.example/js/*`, write the folder `https://cdn.example/js/`, and in place of `data:*`, write `data:`. Declare a real `*` in a path as `%2A`, which is how the header has it too.

A source with the scheme `javascript:` fails in the same way. Such a link is inline code, which needs `'unsafe-inline'`, or its hash with `'unsafe-hashes'`. Any other scheme is accepted, and since `com.example.app:` is a real one, **a host with a stray colon, such as `example.com:`, is read as a scheme.**

## How needs combine
- What nobody needs is blocked, starting from `default-src 'none'`. But `base-uri`, `form-action` and `frame-ancestors` have no fallback, so each is **unrestricted until a need or the ceiling names it**.
- A need reaches all that falls back to its directive, even once a more specific one is added. `script-src` also reaches workers, so write `script-src-elem` for scripts alone.
- `'strict-dynamic'` is a need for scripts alone, since a browser may ignore it for workers. **A component that starts workers has to name their places**, in `worker-src` or a directive that it falls back to, as in `worker-src blob:`. Workers never fall back to that keyword, so with no places for them the header may get `child-src 'none'`.
- `'none'` narrows its own component's broader needs, as in `default-src 'self'; object-src 'none'`. If another component needs objects, even through `default-src`, that's a conflict.
- Needs with the same component name, directive and respelled source are one need to the reader. An entry lists each distinct reason once, a report each problem and a cancellation each canceler, in order of first appearance. Components that share a name still keep their own `'none'` and `'unsafe-hashes'` to themselves.
- In a ceiling, a specific directive replaces its fallback, and a resource with neither has no limit. A ceiling that has `'nonce'` permits any hash too, and one with `'unsafe-inline'` permits hashes for styles and attributes. `*` or `http:` permits `'self'`, and `http:` permits `*`, but for connections only along with `ws:`. A ceiling never grants anything.
- A ceiling's source permits nothing for a kind of resource if a nonce, a hash or `'strict-dynamic'` in the same directive cancels it there, as in a header. So `script-src 'nonce' 'strict-dynamic' https: 'unsafe-inline'` is a valid ceiling, which refuses `'unsafe-inline'` and every host for scripts. The source still counts for other kinds: that `https:` permits workers, and in `default-src` it would permit images too.

| Problem | When |
|-|-|
| `:canceled` | A nonce or a hash meets `'unsafe-inline'`, `'strict-dynamic'` meets that or a place that scripts come from (such as `'self'` in `default-src`), or `'none'` meets a need. |
| `:no_effect` | The need can't allow anything, as with `img-src 'nonce'`, `'strict-dynamic'` in `worker-src` or `child-src`, or `'unsafe-hashes'` from a component that has no hash for it. That includes `'strict-dynamic'` if no component gives scripts a nonce or a hash, since no script could start. One that's only for styles or attributes doesn't count. |
| `:over_limit` | The need asks for more than the ceiling permits. |
| `:too_long` | The header is over `max_bytes` even with the shortest nonce. `header` checks again with the real one. |

`default-src 'self'; script-src 'nonce' 'strict-dynamic'` is reported as `:canceled`, since scripts would lose `'self'`. To declare such a page, keep the default from scripts with `'none'`, and then say what scripts and workers need:
```text
Declared: default-src 'self'; script-src 'none'; script-src-elem 'nonce' 'strict-dynamic'; worker-src 'self'
Header:   default-src 'self'; script-src-elem 'nonce-…' 'strict-dynamic'
```

The header is for browsers that follow CSP Level 3, on http and https pages. Directives that list no sources, such as `upgrade-insecure-requests`, aren't taken, so append them to the value. For `report-uri`, `report-to` and `'report-sample'`, give `merge` a `Reporting`.

Merging takes about 0.2 ms for 20 needs, and 55 ms for 30,000 that repeat a few sources, or 15 ms if they're copies of one component. The time grows with the square of the sources that nothing covers: 300 different hosts in `default-src` take 30 ms, and 10,000 take 25 s, even with `max_bytes` set. A report grows with the square of the different names in a conflict: 1,500 against 1,500 make 75 MB. Writing a header of 1 KB takes 2 µs. Comparing grows as merging does, and takes less than half as long for those hosts.

## Fallbacks for old browsers
A strict policy usually ends in `https: 'unsafe-inline'`, which keeps the page working in a browser that's too old for `'strict-dynamic'` or for nonces. Ask for those words when you merge. A component that declares them there is still in conflict.
```stet
app = Component("app", "script-src 'nonce' 'strict-dynamic'; base-uri 'none'")
policy = csp.merge([app], fallbacks: true)
```
```text
default-src 'none'; script-src 'nonce-…' 'strict-dynamic' https: 'unsafe-inline'; child-src 'none'; base-uri 'none'
```
- A directive with `'strict-dynamic'` gets `https:`, and then one with a nonce or a hash gets `'unsafe-inline'`. They follow its own sources, before any `'report-sample'`.
- **`default-src` never gets `https:`.** `'strict-dynamic'` only cancels it for scripts, so there it would let any browser load images, objects and more from every https address. To get it, declare `'strict-dynamic'` in `script-src`, and not in `default-src`.
- They count toward `max_bytes`, the ceiling doesn't apply to them, and each has an entry with the reason `fallback for old browsers`.
- An enforced policy and a trial each have their own setting, and `compare` gives the same answer either way.

The package's promises are still about browsers that follow CSP Level 3. **An older browser allows more than the needs or the ceiling do:**
- One that doesn't know `'strict-dynamic'` runs a script from any https address, with or without the nonce.
- One that doesn't know nonces or hashes either also allows all inline code under a directive with `'unsafe-inline'`, even if it was injected. For scripts that includes event handler attributes and `javascript:` links, and for styles it includes style attributes.
- One that doesn't know the `-attr` directives applies `script-src` and `style-src` to attributes too, even those that you closed with `'none'`.

A browser that doesn't know the `-elem` and `-attr` directives never sees a fallback in one. It goes by `script-src`, `style-src` or `default-src` instead, so **declare there what it has to load.** With fallbacks on, the header keeps what scripts and style sheets get from those needs, even once another component adds an `-elem` directive:
```text
Declared: style-src 'self'; style-src-elem https://fonts.example
Off:      default-src 'none'; style-src-elem 'self' https://fonts.example
On:       default-src 'none'; style-src 'self'; style-src-elem 'self' https://fonts.example
```
What's kept has its needs as its reasons, gets the usual fallbacks and counts toward `max_bytes`. A need that's declared only in an `-elem` or `-attr` directive isn't copied, and a header that already serves that browser gains nothing but the fallbacks.

## Rolling out a policy
Merge the policy that you have and the one that you want, each with a report address.
```stet
live = csp.merge(
  [Component("layout", "default-src 'self'"), Component("chart", "script-src 'unsafe-inline'")],
  reporting: csp.Reporting("/csp/live"),
)
next = csp.merge(
  [Component("layout", "default-src 'self'; base-uri 'none'"), Component("chart", "script-src 'nonce'")],
  reporting: csp.Reporting("/csp/try", group: "next"),
)
```

**1. Compare.** Reports only come from pages that get visited, so first see what the new policy would take away.
```stet
for loss in csp.compare(live, next) { Console.print("{loss}") }
```
```text
script-src 'unsafe-inline' (chart) isn't covered for scripts
base URLs are no longer unrestricted
```
Each need that the trial doesn't cover is listed with the first kind of resource that it fails for. Covering is as for compacting, so a doubtful need is listed too, such as `'self'` against `*`, or a hash against `'nonce'`. Then come base URLs, form targets and embedding pages, if only the trial restricts them.

**2. Try.** Send both. A browser enforces the first, and reports what the second would have blocked. They share the response's one nonce, which is required if either needs it.
```stet
nonce = Nonce.from_bytes(Random.bytes(16))
script = "<script nonce=\"{nonce.token}\">drawChart()</script>"
for header in csp.headers(live, next, nonce) { Console.print("{header.name}: {header.value}") }
```
```text
Content-Security-Policy: default-src 'self'; script-src 'self' 'unsafe-inline'; report-uri /csp/live; report-to csp
Content-Security-Policy-Report-Only: default-src 'self'; script-src 'nonce-…' 'self'; base-uri 'none'; report-uri /csp/try; report-to next
Reporting-Endpoints: csp="/csp/live", next="/csp/try"
```
If nothing is enforced yet, write `csp.headers(trial: next, nonce: nonce)`. The call fails with a `ResponseError`, which names the policy, if the trial has no address, one group has two addresses, the nonce is missing or a value is over its own policy's `max_bytes`.

**3. Enforce.** Once the trial's reports show nothing that you want to keep, send `csp.headers(next, nonce: nonce)`.

**`report-to` is silent without `Reporting-Endpoints`,** and a browser that knows `report-to` ignores `report-uri` beside it. `policy.header` returns just the one value, so for a policy with an address, send all that `csp.headers` returns.

- An address is `https://` with a host and an optional port, path and query, or a path that starts with just one `/`, with an optional query. It has to be printable ASCII with no space, `"`, `\` or `#`, and can't have a wildcard host or a user name. It's written as given, but `;` becomes `%3B` and `,` becomes `%2C`.
- A group is a lower-case letter followed by any lower-case letters, digits, `-` and `_`.
- With `samples: true`, a report quotes the start of the blocked code. `'report-sample'` goes last in each directive that scripts, event handler attributes, eval, style sheets or style attributes rely on, even after `'none'`.
- These additions grant nothing, and the ceiling doesn't apply to them. They count toward `max_bytes`, and each has an entry with the reason `set by the application`.

## Sending it from Stet's HTTP server
Write `page.html(200, body).script_policy(http.any_script_policy(value))`. If you set it as a plain header, the server blocks all scripts and workers but the site's own files, even those with the nonce.

The server adds `object-src 'none'`, `base-uri 'none'` and `frame-ancestors 'self'` where the header lacks that directive, and `max_bytes` doesn't count those. So a component that needs objects has to say `object-src`, and not just `default-src`.

To send what `csp.headers` returns, write `with_policies(page.html(200, body), headers)`, with this function:
```stet
fn with_policies(take response: http.Response, headers: [csp.Header]) -> http.Response {
  var sent = response
  for header in headers {
    if header.name == csp.header_name {
      sent.set_script_policy(http.any_script_policy(header.value))
    } else {
      sent.set_header(http.HeaderToSet.of(header.name), header.value)
    }
  }

  sent
}
```

**During a trial the server still blocks some things, unreported.** What it adds is a policy of its own with no address, and a trial doesn't replace any of it. So even if the trial allows them, these are blocked and you aren't told:
- Objects, `<base>` and embedding by another site, unless the enforced policy has that directive.
- With a trial alone, also all scripts and workers but the site's own files. That includes inline scripts with the nonce, event handler attributes and `eval`, though not WebAssembly.

Neither a trial nor `compare` sees what the server will add once the new policy is enforced. If that policy drops an `object-src`, `base-uri` or `frame-ancestors` that the old one had, the server's takes its place.

## What's proved
These rules are about a browser that follows CSP Level 3, unless they name an older one. "Allowed" means by a model of one, which has [some gaps](#what-the-model-leaves-out).

For any components and limits, of the policy's directives and sources, with what's kept for older browsers but before any word is added for reports or as a fallback (src/rules.stet):
- Every declared need is allowed, and nothing else is. But `base-uri`, `form-action` and `frame-ancestors` are each unrestricted until a need or the ceiling names them.
- Whatever other directives and components there are, a resource keeps what a broader directive gave it, unless the component that gave it says `'none'` in a nearer directive for that resource. (A hash is given to attributes only along with `'unsafe-hashes'`, and `'strict-dynamic'` only to scripts.)
- Workers load from just the places declared for them, and the directive that they rely on never has `'strict-dynamic'`.
- If any script is allowed, so is one that isn't loaded by another script, so `'strict-dynamic'` is never all that scripts get.
- If a page still merges after you add a component, or a need other than `'none'`, it allows all that it did, apart from those three directives.
- What a component closes with `'none'` stays closed. That leaves out resources that it has a nearer directive for, and `default-src 'none'` closes only the kinds of resource that can't have a directive of their own.
- For each kind of resource that the ceiling limits, all that the policy allows matches one of the ceiling's sources that aren't canceled for it, apart from hashes under `'nonce'`.
  - A ceiling of `default-src 'self'` doesn't limit those three directives, so it permits `form-action *`.
  - A need for `'unsafe-hashes'` is refused unless those sources have that or `'unsafe-inline'`.
  - A host is permitted if they have a wildcard for it with the same scheme, port and path.
- `merge` refuses if a need is canceled, has no effect or is over the ceiling. Otherwise, with no size limit, it doesn't refuse.
- A report lists no problem twice, and a cancellation lists no canceler twice.
- Every source was declared, in its directive or a broader one, and applies to a resource that relies on its directive. With fallbacks on, that may be in an older browser. No host is left beside a wildcard for it that has the same scheme, port and path.
- No source has a `*` in its path, or starts with a common scheme's name and `:*`. None has the scheme `javascript:`.
- No component or ceiling brings in `report-uri`, `report-to` or `'report-sample'`.

Of the header's text (src/header.stet, src/syntax.stet):
- No source or token can bring another source, directive or header with it. The value is printable ASCII with no comma, and splitting it at semicolons and spaces gives exactly the policy's directives, with one word for each source. The token is written only in place of `'nonce'`.
- `add` adds one source, or fails and adds none. A token is the text that you gave, or your bytes in base64. It has at least 22 characters, all from base64's alphabets.
- The size is checked against `max_bytes` on every call, and `header` fails only if it's over that or lacks a nonce that's needed.

Of the reasons (src/reason.stet):
- The entries are just the header's sources, its `'none'`s, its fallbacks for old browsers and what was added for reports, and each has a reason. None lists a reason twice.
- "Set by the application" is said of just what was added for reports, and "fallback for old browsers" of just the fallbacks. Each other reason names a declared need for a resource that relies on the entry's directive, or one that's kept there for an older browser, and rightly says whether the entry was declared by it, was kept from it, stands in for it or covers it. "Nothing is needed here" is only said where that's so.

Of a rollout (src/reporting.stet, src/additions.stet, src/response.stet, src/loss.stet):
- A header allows the same with any `Reporting` as with none.
- No address or group can bring another source, directive or header with it. Each is one word of printable ASCII with no `;`, `,`, `"` or `\`, and what's proved of the header's text covers the additions too.
- `headers` gives each policy just the value that `policy.header` would for the one token, so a trial never changes the enforced value. They come under their own names, in order, and then `Reporting-Endpoints` has each distinct pair once. It fails just if the trial has no address, one group has two addresses, a nonce that's needed is missing or a value is too long.
- If `compare` lists nothing, the trial allows all that the enforced policy does. It lists just the needs that no working source of the trial covers for a resource that they reach, and the resources that only the trial restricts. No loss comes twice.

Of fallbacks for old browsers (csp.stet, src/fallback.stet, src/older.stet, src/additions.stet):
- With them on, a directive gets just the ones that are described above, in that order and place. With them off, it gets none.
- A Level 3 browser allows the same with them as without, and `compare` gives the same answer.
- With them on, a browser that doesn't know the `-elem` and `-attr` directives, but is otherwise like the model, allows whatever scripts and style sheets get from a need in `script-src`, `style-src` or `default-src`. Nothing is proved about one that's too old for `'strict-dynamic'` or nonces, not even that the page works in it.
- What's proved of the header's text and size covers them too.

### What the model leaves out
The model is in src/meaning.stet. A real browser may allow more than it does in these ways:
- **`javascript:` links.** For those, one component's `'unsafe-hashes'` also works on another's hashes.
- **Prefetching.** The standard allows it from a place in nearly any directive, so a fallback's `https:` may allow it from any https address.
- **Redirects.** After one, a browser ignores a source's path, so `https://cdn.example/js/` then matches all of that host.

The model compares paths as the package respells them, and honors `'strict-dynamic'` for workers. It shares the code's tables in src/directive.stet, which say what applies where, what a need can be for and what cancels what. So the proofs may miss a mistake in those tables.

## What's only tested
- The tables in src/directive.stet, and the names of directives and keywords.
- That a declaration or a ceiling is read as the sources that it names, which typos and unmatchable sources are refused, and that a browser gives each written word the meaning that the model does.
- That one source is seen to cover another in any way but a wildcard, whether for compacting, for a ceiling or for `compare`.
- Which problems a report lists, when `merge` finds a header too long, and that an entry lists all of its reasons.
- That reasons, problems and cancelers come in order of first appearance, and that repeating a component changes neither them nor the header's text.
- That the order of needs doesn't change the header, and that no single source or directive could be left out, apart from those that NOTES.md says are kept.
- Which addresses and groups are accepted, how an address is escaped, which directive each addition for reports goes in, and that entries come in the header's order.
- That a header which already serves an older browser stays as it is, and which needs a kept source gives as its reasons.
- That a rejected page has the same conflicts with fallbacks as without.
- What a `ResponseError` says, the order of losses, and that a loss names the first resource that it fails for.
- That Stet's HTTP server takes nothing else from what the header allows, and what it sends beside a trial.
- That a `Nonce` that's used twice doesn't compile (test/misuse.sh). Nothing stops you from making two from the same text.

The tables and generated pages, with their reports, reasons and losses, are checked by a second model of a browser (tests/). It reads the header's text, follows `javascript:` links and shares no code or names with the package. No real browser has been run against it. It can also read a header without its `-elem` and `-attr` directives. What a still older browser allows is taken from the standards, and is neither proved nor tested.
