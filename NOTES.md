# Notes

## Open questions
None.

## Rules that must always hold
1. A navigation happens wholly or not at all. While a guard is deciding, and after one says no, every stack has the same screens, and every ticket is as it was.
2. A call that fails changes nothing, and nor does a late or repeated answer.
3. Every ticket is settled exactly once, by the call that removes its screen, with its own result or a cancellation.
4. A guarded screen is never removed until its guard has said yes to that very navigation.
5. What a call reports as entered and left is what really happened, and every other screen keeps its id, ticket and place. An update changes the named screen's destination, wherever the package gives that screen, and no other screen and no guard. Nothing else changes a destination.
6. There is always a screen to show: no tab or flow is ever empty.
7. Saving and restoring between any two calls changes no later answer, provided the app's own values read back as written.
8. No text crashes restoring, and any navigator that it gives keeps all of these rules.
9. A save holds no destination of a screen that has left, no result that was delivered, and nothing that a refused navigation carried.
10. A command, a server, a web page or a library that uses the package can be released.
11. The demo announces at most one order for a checkout, however many runs are given its file.
12. The demo's order goes just where the prompt before `pay` said that it would.

## Other rules
- A tab's root has no guard and no ticket at first. `set_guard` can guard it. A root that `:replace` gave a ticket can't be finished, so that ticket can only be canceled.
- `:finish` on a screen in a hidden tab closes screens in that tab alone, and leaves the selected tab and the flows as they are.
- Screens leave from the top down: the flows first, and then, in a `:reset`, the tabs from last to first.
- An empty list of steps is a navigation that's done at once, and changes nothing.
- An impossible navigation fails before any guard is asked.
- A waiting navigation opens its screens and issues their tickets only when it's done. Until then, those screens can't be updated.
- A waiting navigation goes by the guards as they are at each answer. A question that has been asked needs its answer even if that guard is turned off.
- A navigator that was just restored saves as the same text.
- A save's version is judged first, whatever the rest holds.
- A save breaks the rules if its open question isn't the last one asked, or if it has a yes from a screen that's unguarded, is being asked, or wouldn't be removed.
- The demo saves before it prints what a command did, so a kill can lose an order's message but never repeat it. It prints nothing of a command that it couldn't save.
- The demo stops with one line on standard error if it can't read its input (exit code 1), or is given more than one file (exit code 2).
