// Plays generated stories on the real server and on a plain list of recipes, and compares the two.
import json { Json }
import sim
import server/scenarios { TestClient, anonymous, kill, start }
import ./home { Device, Room }
import ./model { Rooms, Summaries }
import ./paging { Listing }
import ./views { RecipeView }
import ./findings { Warning }
import ./samples
import ./scenes {
  ListedCopy, accept, gained_chains, lift, mark, refer, report, revise, send_back, submit,
  with_rooms,
}
import ./tracing { Behavior }

type Place = waiting | released

// `words` is the recipe as it stood when it was referred.
data Referral { words: Text, note: Text }

// `gains` has the note for each time that it gained a chain while it was released.
data Item {
  id: Text,
  words: Text,
  place: Place = :waiting,
  referrals: List<Referral> = [],
  returns: List<Text> = [],
  gains: List<Text> = [],
}

// What the server should have stored. Each mark is there in both orders, with its first recipe as
// it stood then.
data World {
  draws_copies: Bool,
  draws_rooms: Bool,
  items: List<Item> = [],
  marks: Map<(Int, Int), Text> = Map(),
  devices: Map<Text, Device> = samples.devices(),
  rooms: Rooms = Map.of(samples.room_names, name => (name, samples.room([]))),
}

data Warnings is Json { warnings: List<Warning> }

fn World.behavior(self, item: Item) -> Behavior {
  Behavior { ..samples.behavior(item.words, @devices), id: item.id }
}

// The places where each of the recipe's effects is felt.
fn World.felt_in(self, item: Item) -> List<Set<home.Place>> {
  @behavior(item).commands.flat_map(command => command.effects.map(effect => {
    Set.of(model.felt_in(command.setting.room, effect.quantity, @rooms))
  }))
}

fn World.warnings(self, item: Item) -> Summaries {
  others = @items.filter(other => other.place is :released and other.id != item.id)
  model.expected(([item] + others).map(one => @behavior(one)), @rooms)
}

fn World.has_chain(self, item: Item) -> Bool { @warnings(item).has("sensitive_chain") }

fn World.released_with_chains(self) -> Set<Text> {
  Set.of(@items.filter(item => item.place is :released and @has_chain(item)).map(item => item.id))
}

fn without_rooms(words: Str) -> Text {
  var plain = Text(words)
  for name in samples.room_names { plain = plain.replace("@{name}", "") }

  plain
}

fn are_copies(a: Str, b: Str) -> Bool {
  (first, second) = (samples.draft(without_rooms(a)), samples.draft(without_rooms(b)))
  first.trigger == second.trigger and Set.of(first.actions) == Set.of(second.actions)
}

// What's covered by a mark or a referral on the recipe `at`, which then stood as `words`.
fn World.covered(self, at: Int, words: Str) -> List<Item> {
  @items.filter(item => item.id == @items[at].id or are_copies(item.words, words))
}

// Each pair of recipes that the mark on `a` and `b` covers.
fn World.covered_by(self, a: Int, b: Int) -> List<(Item, Item)> {
  @covered(a, @marks[(a, b)]).flat_map(first => {
    others = @covered(b, @marks[(b, a)]).filter(second => second.id != first.id)
    others.map(second => (first, second))
  })
}

fn World.add_mark(edit self, a: Int, b: Int) {
  for key in [(a, b), (b, a)] { @marks[key] = @items[key.0].words }
}

fn World.blockers(self, item: Item) -> List<Text> {
  covered = @marks.keys().flat_map(((a, b)) => @covered_by(a, b))
  @items.filter(other => other.place is :released and covered.has((item, other))).map(it => it.id)
}

// The notes of the referrals of `other` that cover the recipe `at`.
fn World.notes_covering(self, at: Int, other: Int) -> List<Text> {
  @items[other].referrals
    .filter(referral => @covered(other, referral.words).has(@items[at]))
    .map(referral => referral.note)
}

// The notes of all the referrals that cover it, its own included. No two notes are the same.
fn World.referrals(self, at: Int) -> List<Text> {
  List.filled_by(@items.size, other => @notes_covering(at, other)).flat_map(notes => notes)
}

// Whether each recipe needs the engineer, if it's waiting.
fn World.needs(self, counts_copies: Bool) -> Map<Text, Bool?> {
  var needs = Map<Text, Bool?>()
  for at, item in @items {
    is_referred = item.referrals.size > 0 or (counts_copies and @referrals(at).size > 0)
    needs[item.id] = if item.place is :waiting { is_referred or @has_chain(item) } else { none }
  }

  needs
}

// What these lists say of the same.
fn needs_in(client: TestClient, paths: [Str]) -> Map<Text, Bool?> {
  items = paths.flat_map(path => json.decode<Listing<RecipeView>>(client.get(path).body).items)
  Map.of(items, item => (item.id, item.needs_engineer))
}

fn World.listed_copies(self, at: Int) -> List<ListedCopy> {
  var listed = List<ListedCopy>()
  for other, item in @items {
    if other == at { continue }
    status = if item.place is :released {
      "released"
    } else if item.referrals.size > 0 {
      "referred"
    } else {
      "in_review"
    }

    referrals = @notes_covering(at, other)
    if (item.place is :released and are_copies(item.words, @items[at].words))
        or referrals.size > 0
        or @marks.any((pair, words) => pair.0 == other and are_copies(words, @items[at].words)) {
      listed.push(ListedCopy { id: item.id, status, referrals })
    }
  }

  listed
}

// A new recipe, or else a copy of one of these, as it is or as it was marked or referred. A copy
// has its actions in another order, in any rooms, and with one repeated.
fn World.random_words(self) -> Text {
  if @items.is_empty() or not @draws_copies or Sim.below(2) == 0 {
    return model.random_words(@draws_rooms)
  }

  originals = @items.map(item => item.words)
    + @items.flat_map(item => item.referrals.map(referral => referral.words))
    + @marks.values()
  words = without_rooms(originals[Sim.below(originals.size)])
  actions = samples.draft(words).actions.map(action => "{action.device} {action.state}")
  moved = (Set.of(actions).keys().reversed() + [actions[0]]).map(
    action => action + model.random_place(@draws_rooms)
  )
  trigger = words.cut(':').0
  "{trigger}{model.random_place(@draws_rooms and trigger != "manual")}: {moved.join(", ")}"
}

// Returns the recipes that leave the catalog, which are those that now do something else.
fn World.correct(edit self, name: Str, device: Device) -> List<Text> {
  earlier = copy self
  @devices[name] = device
  var recalled = List<Text>()
  for at, item in earlier.items {
    (was, now) = (earlier.behavior(item), @behavior(item))
    meanings = [was, now].map(one => one.commands.map(it => (it.kind, Set.of(it.effects))))
    if item.place is :released and meanings[0] != meanings[1] {
      @items[at].place = :waiting
      recalled.push(item.id)
    }
  }

  recalled
}

// Returns the recipes that leave the catalog, which are those whose effects are now felt elsewhere.
fn World.correct_room(edit self, name: Str, room: Room) -> List<Text> {
  earlier = copy self
  @rooms[name] = room
  var recalled = List<Text>()
  for at, item in earlier.items {
    if item.place is :released and earlier.felt_in(item) != @felt_in(item) {
      @items[at].place = :waiting
      recalled.push(item.id)
    }
  }

  // What stays in the catalog has just the warnings that it would have had with the old spills.
  unchanged = World { ..self, rooms: earlier.rooms }
  for item in @items.filter(item => item.place is :released) {
    expect @warnings(item) == unchanged.warnings(item)
  }

  recalled
}

type Length = Int where 20 <= it <= 40

test "the server agrees with a plain list of recipes" (
  length: Length,
  draws_copies: Bool,
  draws_rooms: Bool,
) with scenarios {
  set_time_limit(5m)
  with_rooms((ann, rita, erin) => {
    var world = World { draws_copies, draws_rooms }
    for _ in 0..6 {
      words = world.random_words()
      world.items.push(Item { id: submit(ann, words), words })
    }

    // The report that each recipe's approver last read, what the recipe did then and where, and the
    // referrals that covered it.
    var seen = world.items.map(
      item => (report(rita, item.id), world.behavior(item), world.felt_in(item), List<Text>())
    )
    for step in 0..length {
      (at, other) = (Sim.below(6), Sim.below(6))
      item = copy world.items[at]
      var may_have_chains = world.released_with_chains()
      were_harmless =
        world.items.map(one => one.place is :released and not may_have_chains.has(one.id))
      match Sim.below(if draws_rooms { 20 } else { 17 }) {
        0 | 15 | 16 => {
          (staff, note) = (if Sim.below(2) == 0 { rita } else { erin }, "Returned at step {step}.")
          expect send_back(staff, item.id, note).status() == 200
          words = if Sim.below(4) == 0 { item.words } else { world.random_words() }
          expect revise(ann, item.id, words).status() == 200
          world.items[at] = Item { ..item, words, place: :waiting, returns: item.returns + [note] }
        }
        1 => {
          may_refer = item.place is :released or item.referrals.is_empty()
          referral = Referral { words: item.words, note: "Referred at step {step}." }
          expect (refer(rita, item.id, referral.note).status() == 200) == may_refer
          if may_refer {
            world.items[at].place = :waiting
            world.items[at].referrals.push(referral)
          }
        }
        2 => {
          var marked = copy world
          marked.add_mark(at, other)
          may_mark = at != other
            and not world.marks.has((at, other))
            and not marked.covered_by(at, other)
              .any(((a, b)) => a.place is :released and b.place is :released)
          expect (mark(rita, item.id, world.items[other].id).status() == 204) == may_mark
          if may_mark { world = marked }
        }
        3 => {
          kill()
          start([])
        }
        4 | 5 => {
          name = samples.draft(item.words).actions[0].device
          device = model.random_correction(world.devices[name])
          expect erin.put("/devices/{name}", json.encode(device)).json_at("recalled")
            == json.encode(world.correct(name, device))
        }
        6 => if world.marks.keys().first() is some((a, b)) {
          expect lift(erin, world.items[b].id, world.items[a].id).status() == 204
          world.marks.retain((pair, _) => pair != (a, b) and pair != (b, a))
        }
        17..=19 => {
          name = samples.room_names[Sim.below(3)]
          room = model.random_room(name)
          expect erin.put("/rooms/{name}", json.encode(room)).json_at("recalled")
            == json.encode(world.correct_room(name, room))
        }
        else => {
          // The approver read the report some time ago, and reads it again for their next try.
          (current, is_engineer) = (report(rita, item.id), Sim.below(2) == 0)
          (earlier, earlier_behavior, earlier_places, earlier_referrals) = copy seen[at]
          expect model.summarize(json.decode<Warnings>(current.body).warnings, world.rooms)
            == world.warnings(item)
          expect current.json_at("referrals") == json.encode(item.referrals.map(it => it.note))
          expect current.json_at("blocked_by") == json.encode(world.blockers(item))
          needs_engineer = world.referrals(at).size > 0 or world.has_chain(item)
          expect current.json_at("needs_engineer") == "{needs_engineer}"
          expect current.json_at("copies") == json.encode(world.listed_copies(at))
          may_approve = item.place is :waiting
            and ["warnings", "revision"].all(
              field => current.json_at(field) == earlier.json_at(field)
            )
            and earlier_behavior == world.behavior(item)
            and earlier_places == world.felt_in(item)
            and earlier_referrals == world.referrals(at)
            and world.blockers(item).is_empty()
            and (is_engineer or not needs_engineer)

          expect (accept(if is_engineer { erin } else { rita }, earlier).status() == 200)
            == may_approve

          // Nobody releases a recipe without having been shown why it was ever returned.
          expect current.json_at("returns") == json.encode(item.returns)
          if may_approve {
            expect earlier.json_at("returns") == json.encode(item.returns)
          }

          seen[at] = (current, world.behavior(item), world.felt_in(item), world.referrals(at))
          if may_approve { world.items[at].place = :released }
          if may_approve and is_engineer {
            for kind, warning in world.warnings(item) {
              if kind is "sensitive_chain" | "indirect_control" {
                may_have_chains.add_all(warning.recipes)
              }
            }
          }
        }
      }

      // Whatever happened, a released recipe gained a chain only if the engineer was warned of it.
      have_chains = world.released_with_chains()
      expect have_chains.all(id => may_have_chains.has(id))
      for i, edit one in world.items {
        if were_harmless[i] and have_chains.has(one.id) {
          one.gains.push("Now reaches a lock or heater through {item.id}.")
        }
      }

      // Nor does a mark ever come to cover two recipes in the catalog.
      expect world.items.all(one => one.place is :waiting or world.blockers(one).is_empty())

      listed = anonymous().get("/catalog")
      expect world.items.all(one => listed.contains(one.id) == (one.place is :released))

      queues = ["/queue", "/queue?status=referred", "/queue?status=released"]
      expect needs_in(rita, queues) == world.needs(counts_copies: true)
      expect needs_in(ann, ["/recipes"]) == world.needs(counts_copies: false)
    }

    for item in world.items {
      expect gained_chains(ann, item.id).map(entry => entry.1) == item.gains
    }
  })
}
