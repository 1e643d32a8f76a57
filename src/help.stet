// The page of rules and keys. It opens the game, and ? brings it back.
import extra/term_ui as ui
import ./expedition
import ./paint
import ./plan
import ./route { Snow }
import ./sleds { Cargo }
import ./tractors { Tractor }
import ./waiting
import ./weather { Sky }

const keys = [
  ("←↑↓→", "pick a sled or a tractor"),
  ("1 2 3", "hitch the sled there, or move the tractor there"),
  ("d", "leave the sled as a depot, or deliver it at the station"),
  ("t", "haul the sled on a second trip, or on the first again"),
  ("u U l L", "pour 1 or 10 drums off (u U) or onto (l L) the sled, to or from"),
  ("", "the other hitched fuel sleds, or at the station, its tank"),
  ("Enter", "see the leg's cost, and then y to drive it"),
]

// This fills a window of 80 by 24 to the last row.
pub fn show() {
  ui.panel("Sled Trains South", height: :fill, () => ui.column(gap: 1, padding: (1, 0), () => {
    ui.column(rules)
    ui.column(() => {
      entry(
        "Loads",
        "a sled weighs {sleds.empty_weight}, a drum or a crate 1, and the hut {Cargo.hut.capacity}",
      )
      for tractor in Tractor.all {
        entry(tractor.title, "pulls {tractor.pull} on hard ice; {character(tractor)}")
      }

      for (key, action) in keys { entry(key, action) }
      entry(
        "w",
        "wait a day for {waiting.cost.fuel} fuel and {waiting.cost.food} food, if a storm is within {waiting.days_ahead} days",
      )
      ui.label("Press Enter to play.", style: paint.good, align: :right)
    })
  }))
}

fn rules() {
  ui.text(
    "Haul the hut /⌂⌂\\, {expedition.station_food} crates of food (30) and all the fuel [80] you can to the "
      + "station, and get the crew home. Your score is the fuel that you deliver."
  )
  ui.text(
    "The leader (1) breaks the snow and packs it for the rest. The climb south lowers limits. A "
      + "second trip costs fuel and doubles the {plan.days_per_trip * plan.crates_per_day} food a leg takes. Weight burns fuel, "
      + "so drop empty sleds, and leave depots for the way home."
  )
  ui.text(
    "The top line is the forecast. A storm on any of a leg's days adds {Sky.storm.drag} to the snow's drag "
      + "(deep is {Snow.deep.drag}). ← marks about what each leg home will burn, with storms on all days "
      + "past the forecast. The \"if calm\" margin is a gamble."
  )
}

table character(tractor: Tractor) -> Str {
  :ox  => "sinks deepest, but packs the best trail"
  :elk => "fair at breaking trail and at packing it"
  :fox => "rides high on soft snow, but packs little"
}

fn entry(name: Str, meaning: Str) {
  ui.row(() => {
    ui.label(name, style: paint.strong, width: :fixed(9))
    ui.label(meaning)
  })
}
