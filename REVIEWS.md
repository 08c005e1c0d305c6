# Reviews

## 2027-01-06, at f267db6
No bug was found.

### What was tried
The package was called from a separate program that had added it.
- Saving and restoring a waiting navigation with 19 kinds of value, among them none, NaN, the extreme integers, a 50 MB text and a save inside a save. Four recursive types were nested until `save` refused them, and each save before that was restored.
- A save cut off at every byte, doubled, indented, and edited to have odd versions, repeated fields, ids out of range and a million nested lists.
- Updates of a screen that's being asked and of one that has agreed, after a restore.
- `stet release` with 27 pairs of types. It refused only the one that README.md names. slow/importer.sh passes.
- Up to 40,000 open screens, and a million rounds of opening, updating and leaving one. The times are near those in README.md.
- The demo, with odd commands, restarts, two runs at once, its own output as input, and a file that's cut off, empty, linked or can't be written.

### For the owner to decide
Each of these was seen, and could hurt a user. None breaks a stated rule, and tickets have already accepted 2, 3 and 8.
1. **An update can be lost to an earlier yes.** Push letter and present photo, both guarded. Navigate with `[:dismiss, :back]`, and say yes for photo. Update photo, call `set_guard(photo, true)`, and say yes for letter. The updated photo leaves without being asked again. Only turning its guard off and on prevents that.
2. **For the screen that's being asked, even off and on doesn't help.** In the same case, update letter while its question is open, and turn its guard off and on. A yes to the question from before the update removes it.
3. **After an older save is restored, a late yes can close another screen.** Push guarded a, save, go back, and keep the question's id. Restore, push guarded b, and go back. A yes to the question about a removes b.
4. **A result can't be delivered while another navigation waits.** With a question open in tab 0, `:finish` of an upload in hidden tab 1 fails with `:busy`. The app has to keep the result and try again.
5. **`:replace` can cost a result.** Present page 1 with a ticket, and replace it with page 2. The ticket is canceled while the flow goes on. On a tab's root, `:replace` can issue a ticket, but finishing it always fails with `:at_root`.
6. **A program whose destinations hold a stored function can't be released,** as with `type Page { f: fn(Int) -> Int }`, though the ticket for updates says "any type of destination".
7. **The demo can repeat an order, or send it to an old address.** Two runs that both resume a file at the checkout can each `pay`, and each announces an order. And `checkout`, `address`, `pick Oslo`, `close`, `yes`, `checkout`, `pay` sends the second checkout's order to Oslo, without showing that first.
8. **An edited save can cause a later panic.** One with `"next_screen":72057594037927936` is restored, and the next push panics.

## 2027-01-06, at aa780b8
One bug was found. The review above only released plain programs, so this one tried other kinds of importer.

### Bug: a web page that uses the package can't be released, and nor can a `pub module` library for another language
**Input.** Run `stet new shop web`, and in that folder `stet add DIR local/navstack`. Delete site/src/app.tests, put this in site/src/app.stet, and run `stet release`.

```stet
import local/navstack { Navigator }

fn title() -> Text {
  app = Navigator<Text, Int>.new(["home"]) catch _ { return "" }
  app.current().destination
}

view Page() {
  <h1>{title()}</h1>
}
```

**The right answer** is a released site, as the starter gives without the package. SPEC.md asks for a package that other programs import, such as a shopping app. The only refused release that README.md names is for a destination that holds a stored function, and these are Text.

**What happened.** `stet check`, `stet prove` and `stet build` pass, so the app's author only finds out when it's time to ship. The release ends with "FAILED: 5 errors. Nothing was built." They're at navstack.stet:145 and 153, and plan.stet:258, 277 and 284. The first is:

> deps/local.navstack/navstack.stet:145:3: error: unproved: This index may be out of range, and `must only panic explicitly` covers it. This is in package `local/navstack`. Its author needs to fix it.

All four pages that I tried were refused, with up to 11 such errors. Running it again, or running `stet prove deps` first, doesn't help.

**A library is refused in the same way.** Run `stet new wizard package empty`, and add navstack. Below the starter's `pub module` line, put the import and `title` from above, as an `export fn`. `stet release wizard.stet --lib python -o dist` then fails at navstack.stet:145, and so do `js`, `wasm` and `c`. Without the `pub module` line it's released, but then Stet code can't import it.

### What else was tried
- `stet release` of a command, a full-screen program with `Frozen` destinations, a server, a Stet package that imports this one, and this package itself. All pass.
- 2,000 random sessions of 80 calls, against a new model in Python, with restores, copies and undo among them. Native, JavaScript and Wasm builds all matched it, and no later call changed an earlier report or copy. A page that saves and restores also passes its test.
- An app whose types change between releases. An old save gets a new field's default, and a record's `upgrade` runs once. `stet check` refuses a renamed case, and an `upgrade` whose outer type lacks `is_saved`. After a rollback, a save with the new field is refused.
- Saving tagged variants, flat, skipped and unknown fields, raw JSON, decimals, distant dates, maps and ids as destinations and results.
- Ids as a Map's keys, arguments that borrow from the navigator, and changing it through what it returns, which doesn't compile.
- The demo, killed at random 300 times while it took orders, and given a folder, a missing folder, CR LF and invalid UTF-8. It always resumed after a kill, and never announced an order that it hadn't saved.

### For the owner to decide
These are further gaps that README.md or NOTES.md names. Each was seen, and none breaks a stated rule.
1. **One navigator takes another's ticket for its own.** Make two navigators with one tab each, and push a screen with a ticket on both. Finishing the second with the first's ticket closes the second's screen, and gives it the result.
2. **An edited save can skip a guard.** Push letter and photo, both guarded, and go back to the root. Change the save's `"agreed":[]` to `"agreed":[1]`. It's restored, and a yes for photo removes letter too, which was never asked.
3. **A kill can make the demo lose an order's message.** The order is saved as paid, and no later run announces it.
