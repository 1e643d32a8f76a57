// What the help and README.md say, compared with the game itself.
import ./player { lighten_the_ox, right, screen_after }
import ./route { Heading, Leg, Route }
import ./tractors { Order, Tractor, Trip }
import ./weather { Sky }

const readme: [u8] = embed "../README.md"

// The help as it shows at 80 by 24, as one run of words.
fn help_text() -> Text { screen_after("?").replace("│", " ").words().list().join(" ") }

test "the help fits on the screen, and takes no moves" {
  page = screen_after("?")
  expect page.contains("Press Enter to play.") and not page.contains("…")
  expect page.contains("24 crates of food") and page.contains("doubles the 4 food")
  expect page.contains("A storm on any of a leg's days adds 60")
  expect page.contains("w        wait a day for 3 fuel and 2 food, if a storm is within 3 days")
  expect page.contains("pour 1 or 10 drums off (u U) or onto (l L) the sled, to or from")
  expect page.contains("the other hitched fuel sleds, or at the station, its tank")
  expect page.contains("a sled weighs 10, a drum or a crate 1, and the hut 90")
  expect ["Ox       pulls 600", "Elk      pulls 450", "Fox      pulls 300"].all(
    row => page.contains(row)
  )
  expect screen_after("?3{right}d{each("\r", "\x1b", "?")}") == screen_after("")
}

test "the picture in README.md is the screen that its keys lead to" {
  page = readme.utf8_lossy()
  expect page.words().list().join(" ").contains("Press Left, `t`, Left, `t`,")
  expect page.contains("```\n{screen_after(lighten_the_ox).trim_end()}\n```")
}

test "the help says that it's the climb south that lowers limits" {
  last_leg = Route.new(42).legs[5]
  limits = [last_leg, Leg { ..last_leg, slope: :flat }, last_leg.reversed()].map(leg => {
    tractors.limit(leg, :calm, [:elk, :ox, :fox], :elk, :first)
  })

  expect limits == [195, 281, 310]
  expect help_text().contains("The climb south lowers limits.")
}

// The sentences that say that a slope lowers or raises limits.
fn sentences_on_slopes(page: Str) -> List<Text> {
  page.lower_ascii()
    .split('.')
    .map(sentence => sentence.words().list().join(" "))
    .filter(sentence => {
      (sentence.contains("slope") or sentence.contains("climb"))
        and (sentence.contains("lower") or sentence.contains("raise"))
    })
}

// A sentence that names neither way speaks of both.
fn speaks_of(sentence: Str, heading: Heading) -> Bool {
  sentence.contains(heading.name) or not Heading.all.any(way => sentence.contains(way.name))
}

test "whatever a player is told that a slope does to limits, it does" (
  leg: Leg,
  sky: Sky,
  order: Order,
  tractor: Tractor,
  trip: Trip,
) {
  playing = readme.utf8_lossy().cut_text("## What's proved").0
  sentences = sentences_on_slopes(each(help_text(), "{playing}"))
  expect not sentences.is_empty()

  on_flat = tractors.limit(Leg { ..leg, slope: :flat }, sky, order, tractor, trip)
  on_slope = tractors.limit(Leg { ..leg, slope: each(:hill, :steep) }, sky, order, tractor, trip)
  for sentence in sentences.filter(said => speaks_of(said, leg.heading)) {
    expect sentence.contains("lower") == (on_slope < on_flat)
    expect sentence.contains("raise") == (on_slope > on_flat)
  }
}
