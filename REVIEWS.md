# Reviews

## 2027-01-08, at 2a77b40
One bug, which only older browsers meet. No real browser was run: the headers below are the package's own output, and what a browser does with them is taken from the standards. T stands for the token.

### Tried
All through a separate program that imports the package, or a test that wasn't committed.
- 40,000 random pages, of which 19,544 merged, against a new model of a Level 3 browser that reads the header's text. Each header allowed just what was needed, with or without fallbacks and samples. It had its entries in order, stayed the same with its components reversed and repeated, and was accepted as its own page's ceiling.
- 30,000 comparisons, each the same with fallbacks on and off. None of the 2,326 that listed nothing hid a loss.
- About 65 odd sources and report addresses, the size limit's edge with fallbacks, and hosts and paths named like directives on Stet's HTTP server.
- 3,000 hashes or hosts merge in under half a second, and 10,000 hosts in `default-src` in 11 s.

### Bugs
**1. With fallbacks on, one `script-src-elem` need leaves older browsers without the scripts that were declared in `script-src`.**

Input, with `fallbacks: true`:
```stet
Component("app", "script-src 'nonce' 'strict-dynamic'")
Component("theme", "script-src-elem 'sha256-47DEQpj8HBSa+/TImW+5JCeuQeRkm5NMpJWZG3hSuFU='")
```
Right answer: a header under which a browser that doesn't know `script-src-elem` still runs `app`'s scripts, as it does when `app` is merged alone. README.md says that such a browser "goes by `script-src` or `default-src` instead, so declare there what it has to run", and `app` did that.

What it did: the header has no `script-src`, so that browser goes by `default-src 'none'` and runs no script at all.
```text
default-src 'none'; script-src-elem 'nonce-T' 'sha256-47DEQpj8HBSa+/TImW+5JCeuQeRkm5NMpJWZG3hSuFU=' 'strict-dynamic' https: 'unsafe-inline'
```
Nothing is reported, and `compare` from `app` alone lists nothing. The ticket puts fallbacks in the compacted header, so this meets its letter, but README.md's advice is false here. These go the same way:

| Needs | Header |
|-|-|
| `script-src 'self' 'nonce'` and `script-src-elem https://cdn.example` | `default-src 'none'; script-src-elem 'nonce-T' 'self' https://cdn.example 'unsafe-inline'; worker-src 'self'` |
| `style-src 'nonce'` and `style-src-elem https://fonts.example` | `default-src 'none'; style-src-elem 'nonce-T' https://fonts.example 'unsafe-inline'` |

### For the owner to decide
These look deliberate, but could hurt a user. Gaps that an earlier ticket settled are left out.
1. **The usual strict policy is a weak ceiling.** Under a ceiling of `script-src 'nonce' 'strict-dynamic' https: 'unsafe-inline'`, a page of just `script-src 'unsafe-inline' https://evil.example` merges. As a header, that ceiling would block both.
2. **A fallback's `https:` may open prefetching in a current browser.** `script-src 'nonce' 'strict-dynamic'` names no place, but with fallbacks the standard lets an injected `<link rel=prefetch>` reach any https address. README.md mentions this, though rules 2 and 13 in NOTES.md make no exception for it.
3. **Another component can cost `script-src` its `https:`.** With fallbacks, `script-src 'nonce' 'strict-dynamic'` beside another's `default-src 'nonce' 'strict-dynamic'` gives `default-src 'nonce-T' 'strict-dynamic' 'unsafe-inline'; child-src 'none'`. This bears on the open question in NOTES.md.
4. **README.md's way to have `default-src 'self'` with `'strict-dynamic'` gains nothing from fallbacks.** It gives `default-src 'self'; script-src-elem 'nonce-T' 'strict-dynamic' https: 'unsafe-inline'`, so an older browser blocks inline scripts even with the nonce.
5. **Fallbacks can open what a `'none'` closed, in a browser too old for nonces.** `script-src 'nonce'; script-src-attr 'none'` gives `default-src 'none'; script-src 'nonce-T' 'unsafe-inline'`, which lets it run event handlers.
6. **On Stet's HTTP server, a rollout can break a page though `compare` lists nothing.** Going from `default-src 'self'` with `frame-ancestors https://partner.example` or `object-src 'self'` to `default-src 'self'` alone shows no loss. The server then adds `frame-ancestors 'self'` and `object-src 'none'`, which block the partner and the objects.
