// This isn't in helpers.tests because a script in test/ uses it too, and can't import that.
import navstack { Navigator, Screen }

// Every open screen, in the tabs and then in the flows.
pub fn open_screens<D: Owned + Copy, R: Owned + Copy>(app: Navigator<D, R>) -> List<Screen<D>> {
  (app.tabs() + app.flows()).flat_map(stack => stack)
}
