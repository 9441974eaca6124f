# Reviews

## 2027-01-08, at 2a77b40
One bug, which only older browsers meet. No real browser was run: the headers below are the package's own output, and what a browser does with them is taken from the standards. T stands for the token.

### Tried
All through a separate program that imports the package, or a test that wasn't committed.
- 40,000 random pages, of which 19,544 merged, against a new model of a Level 3 browser that reads the header's text. Each header allowed just what was needed, with or without fallbacks and samples. It had its entries in order, stayed the same with its components reversed and repeated, and was accepted as its own page's ceiling.
- 30,000 comparisons, each the same with fallbacks on and off. None of the 2,326 that listed nothing hid a loss.
- About 65 odd sources and report addresses, the size limit's edge with fallbacks, and hosts and paths named like directives on Stet's HTTP server.
- 3,000 hashes or hosts merge in under half a second, and 10,000 hosts in `default-src` in 11 s.

### Bugs
**1. With fallbacks on, one `script-src-elem` need leaves older browsers without the scripts that were declared in `script-src`.**

Input, with `fallbacks: true`:
```stet
Component("app", "script-src 'nonce' 'strict-dynamic'")
Component("theme", "script-src-elem 'sha256-47DEQpj8HBSa+/TImW+5JCeuQeRkm5NMpJWZG3hSuFU='")
```
Right answer: a header under which a browser that doesn't know `script-src-elem` still runs `app`'s scripts, as it does when `app` is merged alone. README.md says that such a browser "goes by `script-src` or `default-src` instead, so declare there what it has to run", and `app` did that.

What it did: the header has no `script-src`, so that browser goes by `default-src 'none'` and runs no script at all.
```text
default-src 'none'; script-src-elem 'nonce-T' 'sha256-47DEQpj8HBSa+/TImW+5JCeuQeRkm5NMpJWZG3hSuFU=' 'strict-dynamic' https: 'unsafe-inline'
```
Nothing is reported, and `compare` from `app` alone lists nothing. The ticket puts fallbacks in the compacted header, so this meets its letter, but README.md's advice is false here. These go the same way:

| Needs | Header |
|-|-|
| `script-src 'self' 'nonce'` and `script-src-elem https://cdn.example` | `default-src 'none'; script-src-elem 'nonce-T' 'self' https://cdn.example 'unsafe-inline'; worker-src 'self'` |
| `style-src 'nonce'` and `style-src-elem https://fonts.example` | `default-src 'none'; style-src-elem 'nonce-T' https://fonts.example 'unsafe-inline'` |

### For the owner to decide
These look deliberate, but could hurt a user. Gaps that an earlier ticket settled are left out.
1. **The usual strict policy is a weak ceiling.** Under a ceiling of `script-src 'nonce' 'strict-dynamic' https: 'unsafe-inline'`, a page of just `script-src 'unsafe-inline' https://evil.example` merges. As a header, that ceiling would block both.
2. **A fallback's `https:` may open prefetching in a current browser.** `script-src 'nonce' 'strict-dynamic'` names no place, but with fallbacks the standard lets an injected `<link rel=prefetch>` reach any https address. README.md mentions this, though rules 2 and 13 in NOTES.md make no exception for it.
3. **Another component can cost `script-src` its `https:`.** With fallbacks, `script-src 'nonce' 'strict-dynamic'` beside another's `default-src 'nonce' 'strict-dynamic'` gives `default-src 'nonce-T' 'strict-dynamic' 'unsafe-inline'; child-src 'none'`. This bears on the open question in NOTES.md.
4. **README.md's way to have `default-src 'self'` with `'strict-dynamic'` gains nothing from fallbacks.** It gives `default-src 'self'; script-src-elem 'nonce-T' 'strict-dynamic' https: 'unsafe-inline'`, so an older browser blocks inline scripts even with the nonce.
5. **Fallbacks can open what a `'none'` closed, in a browser too old for nonces.** `script-src 'nonce'; script-src-attr 'none'` gives `default-src 'none'; script-src 'nonce-T' 'unsafe-inline'`, which lets it run event handlers.
6. **On Stet's HTTP server, a rollout can break a page though `compare` lists nothing.** Going from `default-src 'self'` with `frame-ancestors https://partner.example` or `object-src 'self'` to `default-src 'self'` alone shows no loss. The server then adds `frame-ancestors 'self'` and `object-src 'none'`, which block the partner and the objects.

## 2027-01-08, second review, at 31f51ae
Two small bugs, neither of which lets a page load more than it should. The code hasn't changed since the review above, so its bug still stands. No real browser was run here either.

### Tried
All through programs that got the package by `stet add`, or a test that wasn't committed.
- Every pair of 629 places as a need and a ceiling, 395,641 in all, against a new matcher of addresses. No ceiling permitted too much. Its needless refusals were bug 2, and numbered ports across schemes, as NOTES.md has it.
- 200,000 sources with up to three random edits, given to `add`. Each of the 16,615 that were accepted read back the same, and each place among them fit the standard's grammar and matched the same addresses once respelled.
- About 75 cases by hand, of `'none'` meeting other needs, their reasons, ceilings, needs that can't work, comparisons, report addresses and tokens.
- README.md's `with_policies` in a built server, on a page, a 404, a script, a sandboxed page and values of 87 KB. 2,000 requests, 32 at a time, each got a new token, which was the same in both policies.
- The speed of `entries`, `compare`, large ceilings and reports. With 4,000 components of different hosts, paths or hashes, or 30,000 that repeat or are covered, no call took over 3.2 s.

### Bugs
**1. A need for `javascript:` is accepted, and silently goes unmet.**

Input: `Component("menu", "script-src 'self' javascript:")`, from a component that has `javascript:` links.

Right answer: `Invalid`, or `:no_effect`. NOTES.md says that a source that a browser would never match is refused. A browser checks such a link as inline code, so no scheme can allow it.

What it did: it merges to `default-src 'none'; script-src 'self' javascript:`, with the entry `script-src javascript: - declared by menu`. The model in tests/browser.tests blocks the links under that header.

**2. A ceiling refuses a need that asks for no more than it permits.**

Input: `Component("feed", "img-src *")` with `Limits("default-src 'self' http: https: data: blob:")`.

Right answer: `default-src 'none'; img-src *`. README.md gives `:over_limit` for a need that "asks for more than the ceiling permits". On an http or https page, `*` allows images from just those two schemes, as both of the project's models say.

What it did: it's rejected with `img-src * (feed) is over the limit for images`. `img-src https:` is likewise refused under `img-src https://*:*`. And `img-src https: *:*` keeps both sources, though README.md says that none could be left out, and `https:` could.

### For the owner to decide
These look deliberate, but could hurt a user.
1. **`'strict-dynamic'` with no nonce or hash merges, and no script can start.** It gives `default-src 'none'; script-src 'strict-dynamic'; child-src 'none'`, though `'unsafe-hashes'` with no hash is reported as `:no_effect`. With fallbacks it gets `https:`, so only older browsers run scripts.
2. **A ceiling that permits every form target blocks them all.** `default-src 'self'` under a ceiling of `form-action *` gives `default-src 'self'; form-action 'none'`. With no ceiling, adding a widget's `form-action https://pay.example` blocks the page's own forms. README.md implies both, and `merge` reports neither.
3. **A policy can merge and then fail in every response.** `merge` allows for a token of 22 characters, but README.md's `Nonce.from_bytes(Random.bytes(16))` makes 24. `script-src 'nonce'` merges with `max_bytes: 61`, and `header` then fails at 63 bytes.
4. **README.md's way to have `default-src 'self'` with `'strict-dynamic'` rules out WebAssembly and `eval`.** Its `script-src 'none'` cancels `script-src 'wasm-unsafe-eval'`, even from the same component. Such a page has to drop `default-src 'self'` and name each kind of resource.
5. **`with_policies` silently replaces a response's own headers.** A page that had `Reporting-Endpoints: coop="/coop"` and a policy of `sandbox; upgrade-insecure-requests` was sent with neither. One from `page.sandboxed` keeps its sandbox.
