// Two navigators that the tests save, and what the app was given along the way.
import navstack { Question, Ticket, to }
import ./helpers { App, asked, ticket_from }

pub data Shopping { app: App, address: Ticket }

// "catalog kettle [account orders] (checkout address)", with the checkout guarded.
pub fn shopping() -> Shopping {
  var app = App.new(["catalog", "account"])
  _ = app.navigate([
    :push(to("kettle")),
    :select_tab(1),
    :push(to("orders")),
    :present(to("checkout", wants_result: true, is_guarded: true)),
  ])

  address = ticket_from(edit app, :push(to("address", wants_result: true)))
  Shopping { app, address }
}

pub data Sending {
  app: App,
  letter: Ticket,
  photo: Ticket,
  about_photo: Question<Text>,
  about_letter: Question<Text>,
}

// "[home letter] (photo)", waiting to close both and open "sent". The photo has agreed, and the
// letter is being asked.
pub fn sending() -> Sending {
  var app = App.new(["home"])
  letter = ticket_from(edit app, :push(to("letter", wants_result: true, is_guarded: true)))
  photo = ticket_from(edit app, :present(to("photo", wants_result: true, is_guarded: true)))
  report = app.navigate([:finish(photo, 5), :back, :push(to("sent", wants_result: true))])
  about_photo = asked(report, "photo")
  about_letter = asked(app.answer(about_photo.id, :yes), "letter")
  Sending { app, letter, photo, about_photo, about_letter }
}
