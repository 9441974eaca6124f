# Notes

## Open questions
None.

## What must always hold
1. **Needs are met.** Whatever a component said that it needs, the browser lets it have.
2. **Nothing more is allowed.** A Level 3 browser allows nothing that the needs didn't ask for, and neither reporting nor fallbacks change what it allows. Prefetching is the limit of this rule: the standard allows it from a place in nearly any directive, so a fallback's `https:` may allow it from any https address.
3. **The default is kept.** Adding a directive, or a component, never takes away what a kind of resource already got from the default.
4. **Problems are reported.** If needs cancel each other or break my limits, I'm told which, and I get no header. A source that's canceled in my ceiling never gets a need past it there, and no value is sent that's over its size limit.
5. **Nothing is smuggled in.** No declaration, token, report address or group can bring another source, directive or header into the result.
6. **Entries are explained.** Every source in the header, including each fallback, has an entry with a reason, and the reason is true.
7. **No wildcard is false.** A source that only looks like a wildcard, by a `*` in its path or `:*` after a common scheme's name, never reaches a header.
8. **Workers get their places.** They load from just the places declared for them, whether or not a browser honors `'strict-dynamic'` for workers.
9. **Repeats change nothing.** Repeating a component changes neither the header, the reasons nor the report.
10. **A trial is harmless.** It never changes the enforced value, and both get the same token.
11. **A comparison hides no loss.** If it lists nothing, the trial allows all that the enforced policy does. Fallbacks never change what it lists.
12. **Old browsers are opt-in.** With fallbacks on, a browser that doesn't know the `-elem` and `-attr` directives still gets the scripts and style sheets declared in the directives that it does know. With them off, nothing is added for any old browser.

## Other rules
- A component's `'none'` narrows only its own broader needs. If it would take anything from another component, that is reported.
- The application's limits are the ceiling and the header's size. Neither is set unless the application sets it.
- Needs come from the application, so their number has no limit.
- The header doesn't depend on the order of components or needs. Directives come in a fixed order, and sources are sorted.
- If components that share a name narrow one need differently, a report or a comparison may name it for two resources, which are two problems or two losses.
- The page's own address isn't known, so `'self'` neither covers a named host nor is covered by one, and `https:` doesn't cover a host with no scheme. The same goes for a ceiling.
- Where browsers differ from the standard, a source is kept: `wss:` doesn't cover `https:`, and `http://host:8080` doesn't cover `https://host:8080`.
- `*` doesn't cover WebSockets, and `'self'` includes the page's own. So `'self'` is kept beside `*`, and a ceiling of `default-src *` refuses `default-src 'self'` unless it has `ws:` too.
- Some browsers let `*` open WebSockets, so `http:` doesn't cover it for compacting or comparing, though a ceiling's permits it. So both directives are kept in `default-src http:; child-src *`.
- A wildcard host may not match a numeric address, so neither `https://*:*` nor `*:*` covers `https:`, even in a ceiling. So both sources are kept in `img-src https: *:*`.
- `'unsafe-eval'` covers `'wasm-unsafe-eval'`.
- Sources are respelled: schemes and hosts in lower case, no lone `/`, no `:443` after https or wss, hashes in padded base64, and paths with only the escapes that they need, in upper case. A real `*` in a path is written `%2A`.
- A source that a browser would drop or never match is refused, such as one with a query, a dot segment, a `%` that starts no escape, an IPv6 address, a host that isn't ASCII, a host that ends in a number and isn't a plain IPv4 address, or a host after `data:` or `blob:`. So are a fixed `'nonce-…'` and `'report-sample'`.
- A word that was surely meant as something else is refused, though it's a valid host: a directive's name, a common scheme with no colon such as `data`, and a keyword, hash or `nonce-…` with no quotes. A host that really has such a name can be written with its scheme.
- The common schemes are http, https, ws, wss, data, blob, filesystem and mediastream. `:*` after one is refused even if a path follows, but `http://data:*` is accepted.
- A browser reads `javascript:8080` and `javascript:*` as a host and its port, so they're accepted, though the scheme `javascript:` isn't.
- A directive with no sources means `'none'`, and one that's declared twice gets both lists.
- `default-src 'none'` conflicts only with another `default-src` that names a place.
- Only the application can ask for fallbacks for old browsers, when it merges. Declaring `'unsafe-inline'` beside a nonce, or `https:` beside `'strict-dynamic'`, is a conflict whether they're on or off.
- With fallbacks on, a directive with `'strict-dynamic'` gets `https:`, unless it's `default-src`, and then one with a nonce or a hash gets `'unsafe-inline'`. They count toward the size limit, and the ceiling doesn't apply to them.
- If a rejected header is also too long, its size doesn't count a fallback that a component already declared there, nor what would be kept for an older browser of needs that cancel each other.
- If a header leaves an older browser without some script or style sheet, it's compacted again for both kinds, and its entries then give that browser's reasons for both. Otherwise its entries stay as they are.
- An older browser isn't promised its event handler or style attributes, so a header that only lacks those stays as it is.
- `default-src 'self'; script-src 'nonce' 'strict-dynamic'` is reported as a conflict, since scripts would lose `'self'`.
- A hash works for attributes only if its own component says `'unsafe-hashes'`, and that keyword is reported as having no effect unless its own component has a hash for it to work on. It doesn't conflict with another component's hash, though a `javascript:` link with that hash is then allowed.
- `'strict-dynamic'` is a need for scripts alone. It's never over a ceiling for workers, and never conflicts with a `'none'` that closes only workers or frames.
- A `'strict-dynamic'` that has no effect for lack of a nonce or a hash is still reported for its conflicts and for being over the ceiling. A ceiling may have the keyword alone.
- Compacting never moves sources into `default-src`, or any broader directive than they were declared in, so a header that's too long may have a shorter form.
- `default-src` alone doesn't open objects on Stet's HTTP server. An `object-src` that a component gave a source is always written, even if `default-src` says the same.
- Frames and workers may rely on one `child-src`, even a `child-src 'none'` that nobody declared.
- Only the application can set `report-uri`, `report-to` and `'report-sample'`, when it merges. They count toward the size limit, and the ceiling doesn't apply to them.
- A report address's `https://` is in lower case. Its host is a name of letters, digits, `-`, `_` and dots, a plain IPv4 address or an IPv6 address in brackets, and its port is a number up to 65535. A name can't end in a number.
- Report addresses are compared as they're written, so `/a,b` and `/a%2Cb` are one address, and `/a` and `/%61` are two.
- `Reporting-Endpoints` counts toward neither policy's size limit.
- If a response's headers can't be made, the failure names the first of these: a trial with no address, a group with two addresses, a missing nonce, a value that's too long. The enforced policy is named before the trial.
- With neither an enforced policy nor a trial, a response gets no headers.
- A comparison lists a hash as lost for attributes if the trial has it there without `'unsafe-hashes'`.
