#!/bin/sh
# Releases apps that add this package as README.md says. An app's release proves much of the package
# again, without proofs/found/, so it can fail where this project's own proofs pass.
set -e

package=$(cd "$(dirname "$0")/.." && pwd)
apps=$(mktemp -d)
trap 'rm -rf "$apps"' EXIT

# Reads an app's whole program from standard input.
release_app() {
  echo "Releasing $1"
  cat >"$apps/$1.stet"
  stet new "$apps/$1" tool >/dev/null
  cd "$apps/$1"
  stet add "$package" study/forecaster >/dev/null
  rm src/main.tests
  cp "$apps/$1.stet" src/main.stet

  # A new machine has none of the proofs that this one has cached.
  stet release --fresh
  stet build
  out/main >released.txt
  tmp/main >built.txt
  test -s released.txt
  cmp released.txt built.txt
}

sed -n '/^```stet$/,/^```$/{/^```/!p}' "$package/README.md" | release_app readme
sed -n '/^```text$/,/^```$/{/^```/!p}' "$package/README.md" | diff - "$apps/readme/released.txt"

release_app models_breaks_and_picks <<'END'
import study/forecaster { Break, Card, DatedModel, Review, Rides }

fn main() {
  deck = List.filled_by(500, id => Card { id })

  reviews = [
    Review { card: 0, day: 100, recalled: true },
    Review { card: 1, day: 100, recalled: false },
  ]

  rides = Rides { today: [300, 240], timetable: [[300, 240], [], [], [300], [300], [300], [300, 240]] }

  var models = List<DatedModel>()

  breaks = [Break { first_day: 112, last_day: 123 }]

  picks = [412, 377]

  plan = forecaster.plan(deck, reviews, 101, rides, models: models, breaks: breaks, picks: picks)
  models = plan.models

  for session in plan.sessions {
    cards = session.reviews + session.early_reviews
    Console.print("review {cards.map(card => card.id)}, learn {session.new_cards.size}")
  }

  for card in plan.left_out_picks { Console.print("card {card.id} has no place today") }
  Console.print("{plan.waiting.size} wait, and the pace is {plan.outlook.pace} new cards a day")
}
END

# Prints a program that makes these calls.
program_with() {
  cat <<'END'
import study/forecaster

fn main() {
  reviews = [0, 4].map(day => forecaster.Review { card: 0, day: i32(day), recalled: day == 0 })
END
  for call; do echo "  Console.print(\"{forecaster.$call}\")"; done
  echo "}"
}

rest='[forecaster.Card { id: 0 }], reviews, 9, forecaster.Rides { today: [60], timetable: [[60]] }'
plan="plan($rest).sessions[0].seconds"
plan_with="plan_with(forecaster.Model {}, $rest).sessions[0].seconds"
fit='fit(reviews)'
fit_among='fit_among(reviews, forecaster.standard_candidates()) else forecaster.Model {}'

# What a release proves depends on what the app calls. README.md's example only calls `plan`.
program_with "$plan_with" | release_app plan_with
program_with "$fit" | release_app fit
program_with "$fit_among" | release_app fit_among
program_with "$plan" "$plan_with" "$fit" "$fit_among" | release_app all_four

echo "Every app was released."
