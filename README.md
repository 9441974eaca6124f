# csp
This package builds a `Content-Security-Policy` header, which tells a browser where a page may load scripts, styles and pictures from. Each component of your page declares what it needs. You get one short header that allows those needs, and a reason for each of its entries. If needs cancel each other or break your limits, you get a report instead.

## Getting a header
Make a program, and add this package to it.
```sh
stet new hello tool empty
cd hello
stet add PATH_TO_THIS_FOLDER web/csp
```
Put this in src/main.stet, and then run `stet run`.
```stet
import web/csp { Component, Nonce }

fn main() {
  // Merge once, and use the policy for every response.
  policy = csp.merge([
    Component("layout", "default-src 'self'; script-src 'nonce'; object-src 'none'"),
    Component("map", "img-src https://*.tiles.example"),
    Component("preview", "img-src https://eu.tiles.example; font-src 'self'"),
  ])

  // Make a new nonce for each response. The header uses it up, so put it in the page first.
  nonce = Nonce.from_bytes(Random.bytes(16))
  Console.print("<script nonce=\"{nonce.token}\">start()</script>")
  Console.print("{csp.header_name}: {policy.header(nonce)}")

  for entry in policy.entries() { Console.print("{entry}") }
}
```
It prints this, with a new token in place of `…` each time.
```text
<script nonce="…">start()</script>
Content-Security-Policy: default-src 'self'; script-src 'nonce-…' 'self'; img-src 'self' https://*.tiles.example; object-src 'none'
default-src 'self' - declared by layout; stands in for font-src 'self' (preview)
script-src 'nonce' - declared by layout
script-src 'self' - kept from default-src 'self' (layout)
img-src 'self' - kept from default-src 'self' (layout)
img-src https://*.tiles.example - declared by map; covers img-src https://eu.tiles.example (preview)
object-src 'none' - declared by layout
```
The header is for browsers that follow CSP Level 3, on http and https pages. Stet's HTTP server needs [a special call](#sending-it-from-stets-http-server) to send it. demo/main.stet is a longer example.

## The calls
| Call | What it does |
|-|-|
| `Component(name, declaration)` | Declares needs in the header's syntax, with `'nonce'` for the token. |
| `component.add(:img_src, source)` | Adds exactly one source. Use it for text from a setting, which could otherwise hold a `;`. |
| `merge(components, limits, reporting, fallbacks)` | Returns a `Policy`, or fails with `Rejected`, which lists every problem. The last three are optional. |
| `Nonce.from_bytes(random)`, `Nonce.from_text(token)` | Makes a token of at least 16 bytes, or 22 characters. Keeping it random is up to you. |
| `policy.header(nonce)` | Returns the header's value. The nonce is optional unless `policy.needs_nonce()`. |
| `policy.entries()` | Returns each source of the header with its reasons. They hold no token. |
| `Limits(ceiling, max_bytes)` | Sets your [limits](#setting-limits). |
| `Reporting(address, group, samples)` | Says where browsers [report](#rolling-out-a-policy) what they block. |
| `compare(enforced, trial)` | Returns each `Loss` that a new policy would bring. |
| `headers(enforced, trial, nonce)` | Returns one response's headers, for an enforced policy, a trial or both. |

## Declaring needs
A typo such as `self` without its quotes or `data` without its colon fails with `Invalid`, which says how to mend it. So does a `*` in a path, which isn't a wildcard, so write the folder `https://cdn.example/js/`. A misspelled host can't be caught, and `example.com:` is read as a scheme. Directives that list no sources, such as `upgrade-insecure-requests`, aren't taken, so append those to the header's value.

- What nobody needs is blocked, starting from `default-src 'none'`. But `base-uri`, `form-action` and `frame-ancestors` don't use the default, so each is **unrestricted until a need or the ceiling names it**.
- A need reaches every kind of resource under its directive, even once a more specific directive is added. `script-src` also reaches workers, so write `script-src-elem` for scripts alone.
- `'none'` narrows its own component's broader needs, as in `default-src 'self'; object-src 'none'`. If another component needs objects, even through `default-src`, that's a conflict.

`merge` reports these problems.

| Problem | When it's reported |
|-|-|
| `:canceled` | A nonce or a hash meets `'unsafe-inline'`, `'strict-dynamic'` meets that or a place that scripts come from, or `'none'` meets a need. |
| `:no_effect` | The need can't allow anything, as with `img-src 'nonce'`. |
| `:over_limit` | The need asks for more than the ceiling permits. |
| `:too_long` | The header is over `max_bytes`. |

### Using `'strict-dynamic'`
This keyword has no effect unless some component gives scripts a nonce or a hash. It's a need for scripts alone, so **a component that starts workers has to name their places**, as in `worker-src blob:`. If workers have none, the header may get `child-src 'none'`.

`default-src 'self'; script-src 'nonce' 'strict-dynamic'` is a conflict, since scripts would lose `'self'`. To declare such a page, close scripts off from the default, and then say what scripts and workers need.
```text
Declared: default-src 'self'; script-src 'none'; script-src-elem 'nonce' 'strict-dynamic'; worker-src 'self'
Header:   default-src 'self'; script-src-elem 'nonce-…' 'strict-dynamic'
```
**This recipe rules out eval and WebAssembly,** because its `script-src 'none'` cancels any need for them. Its [fallbacks](#fallbacks-for-old-browsers) go in `script-src-elem`, so **they don't reach a browser without that directive**, which blocks inline scripts even with the nonce. If either matters, use `script-src`, and name each other kind of resource in place of `default-src 'self'`.

## Setting limits
There are no limits unless you give some to `merge`.
```stet
policy = csp.merge(components, csp.Limits("script-src 'self' 'nonce'", max_bytes: 4096))
```
The ceiling lists the widest sources that a need may ask for, and never grants anything. It's read like a header: a specific directive replaces a broader one, a resource with neither has no limit, and a source permits nothing where a nonce, a hash or `'strict-dynamic'` cancels it.

**A ceiling that names `form-action`, even with `*`, gives `form-action 'none'` unless a component names a target.** So declare `form-action 'self'` for your own forms. The same goes for `base-uri` and `frame-ancestors`.

`max_bytes` limits the header's value, and is checked again for each response. `merge` allows for a token of 22 characters, and 16 bytes make 24, so **a policy that only just fits can merge and then fail in every response.** With 16 bytes, leave 2 to spare for each `'nonce'` in the header.

## Sending it from Stet's HTTP server
Write `page.html(200, body).script_policy(http.any_script_policy(value))`. If you set it as a plain header, the server blocks all scripts and workers but the site's own files, even those with the nonce.

The server adds `object-src 'none'`, `base-uri 'none'` and `frame-ancestors 'self'` where the header lacks that directive, and `max_bytes` doesn't count those. So a component that needs objects has to say `object-src`, and not just `default-src`.

To send what `csp.headers` returns, copy this function, and write `with_policies(page.html(200, body), headers)`.
```stet
fn with_policies(take response: http.Response, headers: [csp.Header]) -> http.Response {
  var sent = response
  for header in headers {
    if header.name == csp.header_name {
      sent.set_script_policy(http.any_script_policy(header.value))
    } else {
      sent.set_header(http.HeaderToSet.of(header.name), header.value)
    }
  }

  sent
}
```
**`with_policies` replaces a response's own policy and `Reporting-Endpoints`** with those in `headers`. It doesn't combine them.

## Rolling out a policy
To tighten a policy safely, merge the one that you have and the one that you want, each with a report address.
```stet
live = csp.merge(
  [Component("layout", "default-src 'self'"), Component("chart", "script-src 'unsafe-inline'")],
  reporting: csp.Reporting("/csp/live"),
)
next = csp.merge(
  [Component("layout", "default-src 'self'; base-uri 'none'"), Component("chart", "script-src 'nonce'")],
  reporting: csp.Reporting("/csp/try", group: "next"),
)
```
An address is an https URL or a path on your own site, and the group is `csp` by default. With `samples: true`, a report quotes the start of the blocked code. What reporting adds counts toward `max_bytes`, but the ceiling doesn't apply to it. **For a policy with an address, send all that `csp.headers` returns,** since `report-to` is silent without `Reporting-Endpoints`.

**1. Compare.** Reports only come from pages that get visited, so first see what the new policy would take away. A doubtful need is listed too, such as `'self'` against `*`.
```stet
for loss in csp.compare(live, next) { Console.print("{loss}") }
```
```text
script-src 'unsafe-inline' (chart) isn't covered for scripts
base URLs are no longer unrestricted
```

**2. Try.** Send both, with one nonce. A browser enforces the first, and reports what the second would have blocked.
```stet
nonce = Nonce.from_bytes(Random.bytes(16))
script = "<script nonce=\"{nonce.token}\">drawChart()</script>"
for header in csp.headers(live, next, nonce) { Console.print("{header.name}: {header.value}") }
```
```text
Content-Security-Policy: default-src 'self'; script-src 'self' 'unsafe-inline'; report-uri /csp/live; report-to csp
Content-Security-Policy-Report-Only: default-src 'self'; script-src 'nonce-…' 'self'; base-uri 'none'; report-uri /csp/try; report-to next
Reporting-Endpoints: csp="/csp/live", next="/csp/try"
```
If nothing is enforced yet, write `csp.headers(trial: next, nonce: nonce)`. The call fails with a `ResponseError` if the trial has no address, one group has two addresses, a needed nonce is missing or a value is over its own policy's `max_bytes`.

**3. Enforce.** Once the reports show nothing that you want to keep, send `csp.headers(next, nonce: nonce)`.

**During a trial, Stet's HTTP server still blocks some things, and doesn't report them.** It blocks objects, `<base>` and embedding by another site, unless the enforced policy has that directive. With a trial alone, it also blocks all scripts and workers but the site's own files, though not WebAssembly. Neither a trial nor `compare` sees what the server will add if the new policy drops one of those three directives.

## Fallbacks for old browsers
A strict policy usually ends in `https: 'unsafe-inline'`, which keeps the page working in a browser that's too old for `'strict-dynamic'` or for nonces. A component that declared those words there would be in conflict, so ask for them when you merge.
```stet
app = Component("app", "script-src 'nonce' 'strict-dynamic'; base-uri 'none'")
policy = csp.merge([app], fallbacks: true)
```
```text
default-src 'none'; script-src 'nonce-…' 'strict-dynamic' https: 'unsafe-inline'; child-src 'none'; base-uri 'none'
```
A directive with `'strict-dynamic'` gets `https:`, and then one with a nonce or a hash gets `'unsafe-inline'`. They follow its own sources and count toward `max_bytes`, but the ceiling doesn't apply to them. **`default-src` never gets `https:`,** since there it would let any browser load images and more from every https address.

A browser that doesn't know the `-elem` and `-attr` directives goes by `script-src`, `style-src` or `default-src`, so **declare there what it has to load.** With fallbacks on, the header preserves those needs for scripts and style sheets, even once a component adds an `-elem` directive.
```text
Declared: style-src 'self'; style-src-elem https://fonts.example
Off:      default-src 'none'; style-src-elem 'self' https://fonts.example
On:       default-src 'none'; style-src 'self'; style-src-elem 'self' https://fonts.example
```

**An old browser allows more than the needs or the ceiling do.**
- One that doesn't know `'strict-dynamic'` runs a script from any https address.
- One that doesn't know nonces or hashes either allows all inline code under a directive with `'unsafe-inline'`, even if it was injected.
- One that doesn't know the `-attr` directives applies `script-src` and `style-src` to attributes, even those that you closed with `'none'`.

## Speed
Merging takes about 0.2 ms for 20 needs, and 55 ms for 30,000 that repeat a few sources. Writing a header of 1 KB takes 2 µs. Merging and comparing grow with the square of the sources that nothing covers, even with `max_bytes` set, so 300 different hosts merge in 30 ms and 10,000 in 25 s. A report grows with the square of the different names in a conflict.

## What's proved
These hold for all inputs. "Allowed" means by a model of a Level 3 browser, which has [some gaps](#what-the-model-leaves-out).

**What a policy allows** (src/rules.stet, src/laws.stet)
- Every declared need is allowed, and nothing else is, apart from the three directives that are unrestricted until they're named.
- A resource keeps what a broader directive gave it, unless the component that gave it says `'none'` in a nearer one. If a page still merges after you add a component, or a need other than `'none'`, it allows all that it did, apart from those three directives.
- What a component closes with `'none'` stays closed, unless it has a nearer directive for that resource. `default-src 'none'` closes only what can't have a directive of its own.
- Workers load from just the places declared for them, and their directive never has `'strict-dynamic'`. That keyword is never all that scripts get.
- Where the ceiling limits a resource, all that's allowed matches one of its uncanceled sources, apart from hashes under its `'nonce'`.
- `merge` refuses if a need is canceled, has no effect or is over the ceiling. Otherwise, with no size limit, it doesn't refuse. A report lists no problem or canceler twice.
- Before fallbacks and reporting add their words, every source was declared and applies to a resource that relies on its directive, if only in an older browser. None has a `*` in its path, `:*` after a common scheme's name or the scheme `javascript:`, and none is for reports. No host is left beside a wildcard for it with the same scheme, port and path.

**The header's text and its reasons** (src/header.stet, src/reason.stet)
- No source, token, address or group can bring another source, directive or header with it. The value is printable ASCII with no comma, and splits into exactly the policy's directives and sources.
- `add` adds one source, or fails and adds none. A token is your text, or your bytes in base64. It has at least 22 characters from base64's alphabets, and is written only in place of `'nonce'`.
- The size is checked on every call. `header` fails only if it's over `max_bytes` or lacks a needed nonce.
- The entries are just the header's sources. Each has a reason, each reason is true, and none is given twice.

**Rollouts and fallbacks** (csp.stet, src/laws.stet, src/fallback.stet)
- A policy allows the same with reporting or fallbacks as without, and fallbacks don't change a comparison.
- `headers` gives each policy the value that `policy.header` would for the one token, and lists each distinct endpoint once. It fails in just the four cases above.
- If `compare` lists nothing, the trial allows all that the enforced policy does. It lists just the needs that the trial doesn't cover and the resources that only the trial restricts, each once.
- A directive gets just the fallbacks described above, and none if they're off.
- With them on, a browser that lacks only the `-elem` and `-attr` directives allows the scripts and style sheets declared in the directives that it knows.

### What the model leaves out
A real browser may allow more than the model in src/meaning.stet does.
- It may **prefetch** from a place in nearly any directive, so a fallback's `https:` may allow prefetching from any https address.
- After a **redirect** it ignores a source's path, so `https://cdn.example/js/` then matches all of that host.
- For **`javascript:` links**, one component's `'unsafe-hashes'` also works on another's hashes.

The model compares paths as the package respells them. It shares the tables in src/directive.stet with the code, which say what applies where and what cancels what, so the proofs may miss a mistake in those.

## What's only tested
- Those tables are right, and each word in a header means to a browser what it does to the model.
- A declaration or a ceiling is read as the sources that it names. Typos, unmatchable sources and bad report addresses or groups are refused.
- One source is seen to cover another in ways other than a wildcard host, for compacting, ceilings and `compare`. No source or directive could be left out, apart from those that NOTES.md gives.
- A report lists the right problems, with or without fallbacks, and `merge` finds a header too long when it should. An entry lists all of its reasons, and losses and errors name the right things.
- Entries, reasons, problems and losses come in the right order, and each word for reports goes in the right directive.
- The order of needs doesn't change the header, and repeating a component changes nothing.
- A header that already works in a browser without the `-elem` directives gains only its fallbacks.
- Stet's HTTP server adds what's described above, and takes nothing else from what the header allows.
- A `Nonce` that's used twice doesn't compile, though nothing stops you from making two from the same text.

The tests use a second model of a browser, which reads the header's text and shares no code with the package. No real browser has been run. What a browser too old for `'strict-dynamic'` or nonces does is taken from the standards, and is neither proved nor tested.

NOTES.md has the rules for rarer cases, and AGENTS.md says how the code and the tests are laid out.
