// The application that the laws in this folder are about, and how they look at its screens.
//
// A law is a function that's only here for its proof. It makes calls as an application would, and
// claims that its rule held.

part of navstack

type App = Navigator<Text, Int>

// Where a screen is in `tabs()` or `flows()`.
type Place { is_in_flow: Bool, stack: Size, height: Size }

fn screen_at(app: App, place: Place) -> Screen<Text>? {
  stacks = if place.is_in_flow { app.flows() } else { app.tabs() }
  (try stacks.get(place.stack)).get(place.height)
}
