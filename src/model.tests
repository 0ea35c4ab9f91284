// A slow, plain model of the warnings, which compares every pair of recipes. It's written from the
// spec, and calls none of the code that it checks.
import sim
import ./home { Event, Kind }
import ./report
import ./samples
import ./tracing { Behavior, Command }

fn could_cause(command: Command, event: Event) -> Bool {
  event == :device(command.setting) or command.effects.any(effect => event == :environment(effect))
}

fn could_trigger(a: Behavior, b: Behavior) -> Bool {
  a.commands.any(command => could_cause(command, b.trigger))
}

fn is_sensitive(recipe: Behavior) -> Bool {
  recipe.commands.any(command => [Kind.lock, :heater].has(command.kind))
}

fn oppose(a: Command, b: Command) -> Bool {
  if a.setting.device == b.setting.device { return a.setting.state != b.setting.state }
  a.effects.any(x => b.effects.any(y => x.quantity == y.quantity and x.direction != y.direction))
}

const no_way = 1_000

// The fewest links, of one or more, from each recipe to each, by Floyd and Warshall's method.
fn distances(recipes: [Behavior]) -> List<List<Int>> {
  var far = recipes.map(a => recipes.map(b => if could_trigger(a, b) { 1 } else { no_way }))
  for via in 0..recipes.size {
    for a in 0..recipes.size {
      for b in 0..recipes.size { far[a][b] = min(far[a][b], far[a][via] + far[via][b]) }
    }
  }

  far
}

// Which recipes each kind of warning should name, and how many links its shortest way has.
pub data Expected { named: Map<Text, Set<Text>>, shortest: Map<Text, Int> }

// The first recipe is under review, and the others are in the catalog.
pub fn expected(recipes: [Behavior]) -> Expected {
  far = distances(recipes)
  all = List.filled_by(recipes.size, i => i)
  ends = all.filter(i => is_sensitive(recipes[i]) and (i == 0 or far[0][i] < no_way))
  feeders = all.filter(i => i != 0 and far[i][0] < no_way)
  rivals = all.filter(i => recipes[i].commands.any(a => recipes[0].commands.any(b => oppose(a, b))))
  var named = Map<Text, List<Int>>(), shortest = Map<Text, Int>()
  if ends.map(end => if end == 0 { 0 } else { far[0][end] }).min() is some(links) {
    shortest["sensitive_chain"] = links
    named["sensitive_chain"] =
      all.filter(i => far[0][i] < no_way and ends.any(end => end == i or far[i][end] < no_way))
    if not feeders.is_empty() { named["indirect_control"] = feeders }
  }

  if far[0][0] < no_way {
    shortest["possible_loop"] = far[0][0]
    named["possible_loop"] = feeders.filter(i => far[0][i] < no_way)
  }

  if not rivals.is_empty() { named["opposing_commands"] = rivals }
  ids = named.map((kind, places) => (kind, Set.of((places + [0]).map(i => recipes[i].id))))
  Expected { named: Map.of_pairs(ids), shortest }
}

const settings: List<Text> = [
  "lamp on", "lamp off", "vacuum on", "vacuum off", "cooler on", "cooler off", "chime on",
  "chime off", "heater on", "door unlocked",
]

const changes: List<Text> = [
  "light rises", "light falls", "motion rises", "temperature rises", "temperature falls", "manual",
]

// A recipe over the sample devices.
pub fn random_words() -> Text {
  actions = List.filled_by(1 + Sim.below(2), _ => settings[Sim.below(settings.size)])
  triggers = settings + changes
  "{triggers[Sim.below(triggers.size)]}: {actions.join(", ")}"
}

type CatalogSize = Int where 0 <= it <= 24

test "the warnings agree with the model" (size: CatalogSize) {
  recipes =
    List.filled_by(size + 1, i => Behavior { ..samples.behavior(random_words()), id: "{i}" })
  by_id = Map.of(recipes, recipe => (recipe.id, recipe))
  var actual = Expected { named: Map(), shortest: Map() }
  for warning in report.warnings(recipes[0], recipes[1..]) {
    actual.named.get_or_insert(warning.kind.name, Set()).extend(warning.recipes)
    expect warning.recipes[0] == "0" and Set.of(warning.recipes).size == warning.recipes.size

    if warning.shortest is some(way) {
      actual.shortest[warning.kind.name] = way.size - 1
      end = by_id[way[way.size - 1]]
      expect way[0] == "0"
        and if warning.kind is :possible_loop { end.id == "0" } else { is_sensitive(end) }
      for i in 1..way.size { expect could_trigger(by_id[way[i - 1]], by_id[way[i]]) }
    }

    // Each link is real, and is between recipes that the warning names.
    var shown = Set<(Text, Text)>(), in_links = Set<Text>()
    for link in warning.links {
      for cause in link.caused_by {
        action = samples.setting("{cause.device} {cause.state}")
        for source in cause.recipes {
          expect by_id[source].commands.any(
            command => command.setting == action and could_cause(command, link.event)
          )
          in_links.add(source)
          for id in link.triggers { shown.add((source, id)) }
        }
      }

      expect link.triggers.all(id => by_id[id].trigger == link.event)
      in_links.extend(link.triggers)
    }

    expect in_links == Set.of(warning.recipes)

    // No link of a chain or a loop is left out.
    if warning.kind is :opposing_commands { continue }
    for a in warning.recipes {
      for b in warning.recipes {
        expect shown.has((a, b)) == could_trigger(by_id[a], by_id[b])
      }
    }
  }

  expect actual == expected(recipes)
}
