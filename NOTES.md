# Notes

## Open questions
None.

## What must always hold
1. **Needs are met.** Whatever a component said that it needs, the browser lets it have.
2. **Nothing more is allowed.** A Level 3 browser allows nothing that the needs didn't ask for, and neither reporting nor fallbacks change what it allows. Prefetching is the limit of this rule: the standard allows it from a place in nearly any directive, so a fallback's `https:` may allow it from any https address.
3. **The default is kept.** Adding a directive, or a component, never takes away what a kind of resource already got from the default.
4. **Problems are reported.** If needs cancel each other or break my limits, I'm told which, and I get no header. A source that's canceled in my ceiling never gets a need past it there, and no value is sent that's over its size limit.
5. **Nothing is smuggled in.** No declaration, token, report address or group can bring another source, directive or header into the result.
6. **Entries are explained.** Every source in the header, including each fallback, has an entry with a reason, and the reason is true.
7. **No wildcard is false.** A source that only looks like a wildcard, by a `*` in its path or `:*` after a common scheme's name, never reaches a header.
8. **Workers get their places.** They load from just the places declared for them, whether or not a browser honors `'strict-dynamic'` for workers.
9. **Repeats change nothing.** Repeating a component changes neither the header, the reasons nor the report.
10. **A trial is harmless.** It never changes the enforced value, and both get the same token.
11. **A comparison hides no loss.** If it lists nothing, the trial allows all that the enforced policy does. Fallbacks never change what it lists.
12. **Old browsers are opt-in.** With fallbacks on, a browser that doesn't know the `-elem` and `-attr` directives still gets the scripts and style sheets declared in the directives that it does know. With them off, nothing is added for any old browser.

## Other rules

### Sources
- A directive with no sources means `'none'`, and one that's declared twice gets both lists. The number of needs has no limit.
- Sources are respelled: schemes and hosts in lower case, no lone `/`, no `:443` after https or wss, hashes in padded base64, and paths with only the escapes that they need, in upper case. A real `*` in a path is declared and written as `%2A`.
- A declaration, a ceiling and `add` all refuse a source that a browser would drop or never match, such as one with a query, a dot segment, a `%` that starts no escape, an IPv6 address, a host that isn't ASCII, a host that ends in a number and isn't a plain IPv4 address, or a host after `data:` or `blob:`. They also refuse a fixed `'nonce-…'`, and what only `Reporting` can set: `report-uri`, `report-to` and `'report-sample'`.
- A word that was surely meant as something else is refused, though it's a valid host: a directive's name, a common scheme with no colon, and a keyword, hash or `nonce-…` with no quotes. A host that really has such a name can be written with its scheme.
- The common schemes are http, https, ws, wss, data, blob, filesystem and mediastream. `:*` after one is refused even if a path follows, but `http://data:*` is accepted.
- The scheme `javascript:` is refused, since such a link is inline code, and any other scheme is accepted. So are `javascript:8080` and `javascript:*`, which a browser reads as a host and its port.

### Conflicts and reports
- `default-src 'none'` conflicts only with another `default-src` that names a place.
- A hash works for attributes only if its own component says `'unsafe-hashes'`, and that keyword has no effect unless its own component has a hash for it to work on. It doesn't conflict with another component's hash.
- `'strict-dynamic'` has no effect in `worker-src` or `child-src`, or if the only nonce or hash is for styles or attributes. It never conflicts with a `'none'` that closes only workers or frames. One that lacks a nonce or a hash is still reported for its conflicts and for being over the ceiling.
- Needs with the same component name, directive and respelled source are one need to the reader. Reasons, problems and cancelers come in order of first appearance.
- Components that share a name keep their own `'none'` and `'unsafe-hashes'` to themselves. If they narrow one need differently, a report or a comparison may name it for two resources.
- If a rejected header is also too long, its size doesn't count a fallback that a component already declared there, nor what would be preserved for an older browser of needs that cancel each other.

### Compacting
- Directives come in a fixed order, and sources are sorted.
- `'unsafe-eval'` covers `'wasm-unsafe-eval'`.
- The page's own address isn't known, so `'self'` neither covers a named host nor is covered by one, and `https:` doesn't cover a host with no scheme. A wildcard host may not match a numeric address, so neither `https://*:*` nor `*:*` covers `https:`. The same goes for a ceiling.
- Where browsers differ, both sources stay: `wss:` doesn't cover `https:`, and `http://host:8080` doesn't cover `https://host:8080`. `'self'` includes the page's own WebSockets and only some browsers let `*` open any, so `*` doesn't cover `'self'`, and `http:` doesn't cover `*`.
- Compacting never moves sources into a broader directive than they were declared in, so a header that's too long may have a shorter form.
- An `object-src` that a component gave a source is always written, even if `default-src` says the same, for the sake of Stet's HTTP server.
- Frames and workers may rely on one `child-src`.

### Ceilings
- A ceiling's `'nonce'` permits any hash too. Its `'unsafe-inline'` permits `'unsafe-hashes'`, and hashes for styles and attributes.
- Its `*` or `http:` permits `'self'`, and its `http:` permits `*`, but for connections only along with `ws:`. So a ceiling of `default-src *` refuses `default-src 'self'`.
- A source that's canceled for one kind of resource still counts for others, so the ceiling `script-src 'nonce' 'strict-dynamic' https:` permits hosts for workers and none for scripts.
- A ceiling may have `'strict-dynamic'` alone, and that keyword is never over a ceiling for workers.

### Reporting and rollouts
- A report address is `https://`, in lower case, with a host and an optional port, path and query, or a path that starts with just one `/`, with an optional query. It has to be printable ASCII with no space, `"`, `\` or `#`.
- Its host is a name of letters, digits, `-`, `_` and dots that doesn't end in a number, a plain IPv4 address or an IPv6 address in brackets. Its port is a number up to 65535.
- An address is written as given, but `;` becomes `%3B` and `,` becomes `%2C`. Addresses are compared as they're written, so `/a,b` and `/a%2Cb` are one, and `/a` and `/%61` are two.
- A group is a lower-case letter followed by any lower-case letters, digits, `-` and `_`. A bad group or address fails with `Invalid`.
- Samples are off by default. With them on, `'report-sample'` goes last in each directive that a Level 3 browser relies on for scripts, event handler attributes, eval, style sheets or style attributes, even after `'none'`.
- The entry for each word that reporting adds says `set by the application`, and a fallback's says `fallback for old browsers`.
- `Reporting-Endpoints` counts toward neither policy's size limit. With neither an enforced policy nor a trial, a response gets no headers.
- If a response's headers can't be made, the failure names the first of these: a trial with no address, a group with two addresses, a missing nonce, a value that's too long. The enforced policy is named before the trial.
- A comparison needs no address and no nonce. It covers needs as compacting does, and lists each with the first kind of resource that it fails for, before the resources that only the trial restricts. A hash is lost for attributes if the trial has it there without `'unsafe-hashes'`.

### Old browsers
- An enforced policy and a trial each have their own setting for fallbacks.
- If a header would leave a browser without the `-elem` directives short of some script or style sheet, needs are preserved for both kinds, and the entries give that browser's reasons for both. A missing attribute doesn't bring that about, and a need that's declared only in an `-elem` or `-attr` directive is never copied.
- What's preserved gets the usual fallbacks, and counts toward `max_bytes`.
