# Notes

## Open questions about the spec
- **What is the firm's threshold?** The spec gives no number, so each target states its own, and there's no default.
- **When does a tower start to block a view?** It's taken to appear whole on its completion date. A real one rises earlier, so "for how long" is on the hopeful side, unless staff enter the date of topping out.
- **How do an apartment's windows combine?** A part of a target counts if any window sees it, so two windows that each see a different third give two thirds.

## Rules that must always hold
1. The counts of clear sight lines are exactly those of the plain version.
2. Adding a building never improves a view.
3. A window never sees behind its own wall.
4. An apartment earns a view label only when it meets the firm's threshold, and never by rounding.
5. The share that the timeline gives for a date is the share that a run on that date gives.
6. A building is named only if it hides something that's lost, and every such building is named.
