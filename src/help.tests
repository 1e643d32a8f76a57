// What the help says of the rules, compared with the rules themselves.
import ./app { App }
import ./player
import ./route { Route }
import ./tractors

// The help as it shows at 80 by 24, as one run of words.
fn help_text() -> Text {
  var state = App.new(1)
  player.type_keys(edit state, "?").text().replace("│", " ").words().list().join(" ")
}

test "the help says that it's the climb south that lowers limits" {
  last_leg = Route.new(42).legs[5]
  limits = [last_leg, route.Leg { ..last_leg, slope: :flat }, last_leg.reversed()].map(leg => {
    tractors.limit(leg, :calm, [:elk, :ox, :fox], :elk, :first)
  })

  expect limits == [195, 281, 310]
  expect not help_text().contains("Slopes lower every limit")
  expect help_text().contains("The climb south lowers limits.")
}
