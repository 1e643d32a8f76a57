// What the help and README.md say of slopes, compared with the limits themselves.
import ./app { App }
import ./player
import ./route { Heading, Leg, Route }
import ./tractors { Order, Tractor, Trip }
import ./weather { Sky }

const readme: [u8] = embed "../README.md"

// The help as it shows at 80 by 24, as one run of words.
fn help_text() -> Text {
  var state = App.new(1)
  player.type_keys(edit state, "?").text().replace("│", " ").words().list().join(" ")
}

test "the help says that it's the climb south that lowers limits" {
  last_leg = Route.new(42).legs[5]
  limits = [last_leg, Leg { ..last_leg, slope: :flat }, last_leg.reversed()].map(leg => {
    tractors.limit(leg, :calm, [:elk, :ox, :fox], :elk, :first)
  })

  expect limits == [195, 281, 310]
  expect not help_text().contains("Slopes lower every limit")
  expect help_text().contains("The climb south lowers limits.")
}

// The sentences that say that a slope lowers or raises limits.
fn sentences_on_slopes(page: Str) -> List<Text> {
  page.lower_ascii()
    .split('.')
    .map(sentence => sentence.words().list().join(" "))
    .filter(sentence => {
      (sentence.contains("slope") or sentence.contains("climb"))
        and (sentence.contains("lower") or sentence.contains("raise"))
    })
}

// A sentence that names neither way speaks of both.
fn speaks_of(sentence: Str, heading: Heading) -> Bool {
  sentence.contains(heading.name) or not Heading.all.any(way => sentence.contains(way.name))
}

test "whatever a player is told that a slope does to limits, it does" (
  leg: Leg,
  sky: Sky,
  order: Order,
  tractor: Tractor,
  trip: Trip,
) {
  playing = readme.utf8_lossy().cut_text("## What's proved").0
  sentences = sentences_on_slopes(each(help_text(), "{playing}"))
  expect not sentences.is_empty()

  on_flat = tractors.limit(Leg { ..leg, slope: :flat }, sky, order, tractor, trip)
  on_slope = tractors.limit(Leg { ..leg, slope: each(:hill, :steep) }, sky, order, tractor, trip)
  for sentence in sentences.filter(said => speaks_of(said, leg.heading)) {
    expect sentence.contains("lower") == (on_slope < on_flat)
    expect sentence.contains("raise") == (on_slope > on_flat)
  }
}
