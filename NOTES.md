# Notes

## Open questions
- **Does covering a screen count as leaving it?** SPEC.md doesn't say. Here only removal does, so opening a screen above a guarded one, or switching tabs, asks nothing. The screen stays on its stack, and nothing of it is lost.
- **Is a new request refused while one is waiting?** SPEC.md leaves that to the builder. It's refused, with `busy`, so that a timer or a link can't take a dialog away from under the user. A caller who wants to replace it answers no first.

## Rules that must always hold
1. A navigation happens wholly or not at all. While a guard is deciding, after one says no, and when a step is impossible, every stack and ticket is as it was.
2. Every ticket is settled exactly once, by the call that removes its screen, with its own result or a cancellation.
3. A guarded screen is never removed until its guard has said yes to that very navigation.
4. A late or repeated answer changes nothing.
5. What a call reports as entered and left is what really happened.
6. There is always a screen to show: no tab or flow is ever empty.
