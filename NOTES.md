# Notes

## Open questions
- **May `'none'` take away what the default gave?** The spec says that a specific directive keeps what came from the default, yet `default-src 'self'; object-src 'none'` is the commonest policy there is. For now a component's `'none'` narrows that component's own broader needs. If it would take anything from another component, that is reported.
- **What are "the application's limits"?** The spec doesn't list them. They are taken to be the most that each directive may allow, and the header's size in bytes. Neither is set unless the application sets it.
- **May `'unsafe-hashes'` rely on another component's hash?** For now it may not, and is reported as having no effect. A browser would apply it to that hash, but the hash's own component never asked for that.
- **May compacting move sources into `default-src`?** It doesn't, even where that would be shorter, since the default also governs kinds of resource that have no directive yet.
- **Should `default-src` alone let objects load on Stet's HTTP server?** That server blocks them unless the header has an `object-src`. For now one isn't added just for that, which is the safer way. Always writing it would open plugins on every page that says `default-src 'self'`.
- **May `*` be trusted to cover WebSockets?** For now it isn't, since no real browser has been tried. `'self'` includes the page's own WebSockets, so it's kept beside `*` in every directive, and a ceiling of `default-src *` refuses `default-src 'self'` unless it has `ws:` too. If it may, `*` would simply cover `'self'`.
- **Should `default-src 'self'; script-src 'nonce' 'strict-dynamic'` be accepted?** It's a common policy, but is reported, since scripts lose the `'self'` that the default gave. The component can write `script-src 'none'; script-src-elem 'nonce' 'strict-dynamic'` instead. The alternative is to let that keyword narrow its own component's default, as `'none'` does.
- **May `'strict-dynamic'` move to `worker-src` or `child-src`?** For now it does when workers get a directive of their own, and is taken to mean the same there. A browser that only honors it in `script-src` would block those workers. The alternative is to keep it from workers, and have components name their places.
- **Should one component's `'unsafe-hashes'` conflict with another's script hash?** For now it doesn't, though a `javascript:` link with that other hash is then allowed, and no single policy can prevent that. Reporting it would refuse every such page.
- **Should `https://a.com/*` and `data:*` be refused?** They look like wildcards, but name a file called `*` and a host called `data`. Both can exist, so they're accepted.
- **Can outsiders add needs by the thousand?** It's assumed that they can't. Otherwise their number needs a limit: see the times in README.md, and since each canceled need lists all that cancel it, 1,500 components against 1,500 make a report of 59 MB.

## What must always hold
1. Whatever a component said that it needs, the browser lets it have.
2. The short header allows nothing that the needs didn't ask for.
3. Adding a directive, or a component, never takes away what a kind of resource already got from the default.
4. If needs cancel each other or break my limits, I'm told which, and I get no header.
5. Nothing that a component declares, and no token, can smuggle another source, directive or header into the result.
6. Every entry in the header has a reason, and the reason is true.

## Other rules
- The header doesn't depend on the order of components or needs. Directives come in a fixed order, and sources are sorted.
- The page's own address isn't known, so `'self'` neither covers a named host nor is covered by one, and `https:` doesn't cover a host with no scheme. The same goes for a ceiling.
- Where browsers differ from the standard, a source is kept: `*` doesn't cover `ws:` or `wss:`, `wss:` doesn't cover `https:`, and `http://host:8080` doesn't cover `https://host:8080`.
- `'unsafe-eval'` covers `'wasm-unsafe-eval'`.
- Sources are respelled: schemes and hosts in lower case, no lone `/`, no `:443` after https or wss, hashes in padded base64, and paths with only the escapes that they need, in upper case.
- A source that a browser would drop or never match is refused, such as one with a query, a dot segment, a `%` that starts no escape, an IPv6 address, a host that isn't ASCII, a host that ends in a number and isn't a plain IPv4 address, or a host after `data:` or `blob:`. So are a fixed `'nonce-…'` and `'report-sample'`.
- A word that was surely meant as something else is refused, though it's a valid host: a directive's name, a common scheme with no colon such as `data`, and a keyword, hash or `nonce-…` with no quotes. A host that really has such a name can be written with its scheme.
- A directive with no sources means `'none'`, and one that's declared twice gets both lists.
- `default-src 'none'` conflicts only with another `default-src` that names a place.
- Adding `'unsafe-inline'` or `https:` beside a nonce or `'strict-dynamic'` for the sake of old browsers is reported as a conflict.
- A hash works for attributes only if its own component says `'unsafe-hashes'`, and that keyword is reported as having no effect unless its own component has a hash for it to work on.
- Workers keep both `'strict-dynamic'` and their hosts, since browsers differ on whether that keyword is for workers.
- Sources never move to a broader directive than they were declared in, so a header that's too long may have a shorter form.
- An `object-src` that a component gave a source is always written, even if `default-src` says the same.
- Frames and workers may rely on one `child-src`, even a `child-src 'none'` that nobody declared.
