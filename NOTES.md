# Notes

## Open questions
- **May `'none'` take away what the default gave?** The spec says that a specific directive keeps what came from the default, yet `default-src 'self'; object-src 'none'` is the commonest policy there is. For now a component's `'none'` narrows that component's own broader needs. If it would take anything from another component, that is reported.
- **What are "the application's limits"?** The spec doesn't list them. They are taken to be the most that each directive may allow, and the header's size in bytes. Neither is set unless the application sets it.
- **May compacting move sources into `default-src`?** It doesn't, even where that would be shorter, since the default also governs kinds of resource that have no directive yet.

## What must always hold
1. Whatever a component said that it needs, the browser lets it have.
2. The short header allows nothing that the needs didn't ask for.
3. Adding a directive, or a component, never takes away what a kind of resource already got from the default.
4. If needs cancel each other or break my limits, I'm told which, and I get no header.
5. Nothing that a component declares, and no token, can smuggle another source, directive or header into the result.
6. Every entry in the header has a reason, and the reason is true.
