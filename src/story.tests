// Plays generated stories on the real server and on a plain list of recipes, and compares the two.
import json { Json }
import sim
import server/scenarios { Reply, TestClient, anonymous, kill, start }
import ./findings { Warning }
import ./home { Device, Place, Room }
import ./model { Rooms, Summaries }
import ./paging { Listing }
import ./samples
import ./scenes {
  ListedCopy, accept, gained_chains, lift, mark, refer, report, revise, send_back, submit,
  with_rooms,
}
import ./tracing { Behavior }
import ./views { RecipeView }

// ## The plain list

// `words` is the recipe as it stood when it was referred.
data Referral { words: Text, note: Text }

// `gains` has the note for each time that it gained a chain while it was released.
data Item {
  id: Text,
  words: Text,
  is_released: Bool = false,
  referrals: List<Referral> = [],
  returns: List<Text> = [],
  gains: List<Text> = [],
}

// What the server should have stored. Each mark is there in both orders, with its first recipe as
// it stood then.
data World {
  draws_copies: Bool,
  draws_rooms: Bool,
  items: List<Item> = [],
  marks: Map<(Int, Int), Text> = Map(),
  devices: Map<Text, Device> = samples.devices(),
  rooms: Rooms = Map.of(samples.room_names, name => (name, samples.room([]))),
}

fn World.behavior(self, item: Item) -> Behavior {
  Behavior { ..samples.behavior(item.words, @devices), id: item.id }
}

// The places where each of the recipe's effects is felt.
fn World.felt_in(self, item: Item) -> List<Set<Place>> {
  @behavior(item).commands.flat_map(command => command.effects.map(effect => {
    Set.of(model.felt_in(command.setting.room, effect.quantity, @rooms))
  }))
}

fn World.warnings(self, item: Item) -> Summaries {
  others = @items.filter(other => other.is_released and other.id != item.id)
  model.expected(([item] + others).map(one => @behavior(one)), @rooms)
}

fn World.has_chain(self, item: Item) -> Bool { @warnings(item).has("sensitive_chain") }

fn World.released_with_chains(self) -> Set<Text> {
  Set.of(@items.filter(item => item.is_released and @has_chain(item)).map(item => item.id))
}

fn without_rooms(words: Str) -> Text {
  var plain = Text(words)
  for name in samples.room_names { plain = plain.replace("@{name}", "") }

  plain
}

fn are_copies(a: Str, b: Str) -> Bool {
  (first, second) = (samples.draft(without_rooms(a)), samples.draft(without_rooms(b)))
  first.trigger == second.trigger and Set.of(first.actions) == Set.of(second.actions)
}

// What's covered by a mark or a referral on the recipe `at`, which then stood as `words`.
fn World.covered(self, at: Int, words: Str) -> List<Item> {
  @items.filter(item => item.id == @items[at].id or are_copies(item.words, words))
}

// Each pair of recipes that the mark on `a` and `b` covers.
fn World.covered_by(self, a: Int, b: Int) -> List<(Item, Item)> {
  @covered(a, @marks[(a, b)]).flat_map(first => {
    others = @covered(b, @marks[(b, a)]).filter(second => second.id != first.id)
    others.map(second => (first, second))
  })
}

fn World.add_mark(edit self, a: Int, b: Int) {
  for (first, second) in [(a, b), (b, a)] { @marks[(first, second)] = @items[first].words }
}

fn World.blockers(self, item: Item) -> List<Text> {
  covered = @marks.keys().flat_map(((a, b)) => @covered_by(a, b))
  @items.filter(other => other.is_released and covered.has((item, other))).map(it => it.id)
}

// The notes of the referrals of `other` that cover the recipe `at`.
fn World.notes_covering(self, at: Int, other: Int) -> List<Text> {
  @items[other].referrals
    .filter(referral => @covered(other, referral.words).has(@items[at]))
    .map(referral => referral.note)
}

// The notes of all the referrals that cover it, its own included. No two notes are the same.
fn World.referrals(self, at: Int) -> List<Text> {
  List.filled_by(@items.size, other => @notes_covering(at, other)).flat_map(notes => notes)
}

fn World.needs_engineer(self, at: Int) -> Bool { @referrals(at).size > 0 or @has_chain(@items[at]) }

// Whether each recipe needs the engineer, if it's waiting.
fn World.needs(self, counts_copies: Bool) -> Map<Text, Bool?> {
  var needs = Map<Text, Bool?>()
  for at, item in @items {
    is_referred = item.referrals.size > 0 or (counts_copies and @referrals(at).size > 0)
    needs[item.id] = if item.is_released { none } else { is_referred or @has_chain(item) }
  }

  needs
}

fn World.listed_copies(self, at: Int) -> List<ListedCopy> {
  var listed = List<ListedCopy>()
  for other, item in @items {
    if other == at { continue }
    status = if item.is_released {
      "released"
    } else if item.referrals.size > 0 {
      "referred"
    } else {
      "in_review"
    }

    referrals = @notes_covering(at, other)
    if (item.is_released and are_copies(item.words, @items[at].words))
        or referrals.size > 0
        or @marks.any(
          ((first, _), words) => first == other and are_copies(words, @items[at].words)
        ) {
      listed.push(ListedCopy { id: item.id, status, referrals })
    }
  }

  listed
}

// A new recipe, or else a copy of one of these, as it is or as it was marked or referred. A copy
// has its actions in another order, in any rooms, and with one repeated.
fn World.random_words(self) -> Text {
  if @items.is_empty() or not @draws_copies or Sim.below(2) == 0 {
    return model.random_words(@draws_rooms)
  }

  originals = @items.map(item => item.words)
    + @items.flat_map(item => item.referrals.map(referral => referral.words))
    + @marks.values()
  words = without_rooms(originals[Sim.below(originals.size)])
  actions = samples.draft(words).actions.map(action => "{action.device} {action.state}")
  moved = (Set.of(actions).keys().reversed() + [actions[0]]).map(
    action => action + model.random_place(@draws_rooms)
  )
  trigger = words.cut(':').0
  "{trigger}{model.random_place(@draws_rooms and trigger != "manual")}: {moved.join(", ")}"
}

// Returns the recipes that leave the catalog, which are those that now do something else.
fn World.correct_device(edit self, name: Str, device: Device) -> List<Text> {
  earlier = copy self
  @devices[name] = device
  var recalled = List<Text>()
  for at, item in earlier.items {
    (was, now) = (earlier.behavior(item), @behavior(item))
    meanings = [was, now].map(one => one.commands.map(it => (it.kind, Set.of(it.effects))))
    if item.is_released and meanings[0] != meanings[1] {
      @items[at].is_released = false
      recalled.push(item.id)
    }
  }

  recalled
}

// Returns the recipes that leave the catalog, which are those whose effects are now felt elsewhere.
fn World.correct_room(edit self, name: Str, room: Room) -> List<Text> {
  earlier = copy self
  @rooms[name] = room
  var recalled = List<Text>()
  for at, item in earlier.items {
    if item.is_released and earlier.felt_in(item) != @felt_in(item) {
      @items[at].is_released = false
      recalled.push(item.id)
    }
  }

  // What stays in the catalog has just the warnings that it would have had with the old spills.
  unchanged = World { ..self, rooms: earlier.rooms }
  for item in @items.filter(item => item.is_released) {
    expect @warnings(item) == unchanged.warnings(item)
  }

  recalled
}

// ## The story

// Each move is drawn in proportion to its weight.
table Move       | weight: Int {
  approve        | 8
  rewrite        | 3
  refer          | 1
  mark           | 1
  lift           | 1
  correct_device | 2
  correct_room   | 3
  crash          | 1
}

fn World.random_move(self) -> Move {
  moves = Move.all.filter(move => @draws_rooms or move is not :correct_room)
  sim.one_of(moves.flat_map(move => List.filled(move.weight, move)))
}

// A report that an approver read, with what the plain list had for its recipe at that moment.
data Reading { report: Reply, behavior: Behavior, felt_in: List<Set<Place>>, referrals: List<Text> }

// `readings` has the latest for each recipe. `may_have_chains` has the released recipes that had a
// chain before this move, and any that the engineer was warned of in it.
data Story {
  ann: TestClient,
  rita: TestClient,
  erin: TestClient,
  world: World,
  readings: List<Reading> = [],
  may_have_chains: Set<Text> = Set(),
}

const recipe_count = 6

fn Story.id(self, at: Int) -> Text { @world.items[at].id }

fn Story.add_recipes(edit self) {
  for _ in 0..recipe_count {
    words = @world.random_words()
    @world.items.push(Item { id: submit(@ann, words), words })
  }

  @readings = List.filled_by(recipe_count, at => @read_report(at))
}

fn Story.read_report(self, at: Int) -> Reading {
  item = @world.items[at]
  Reading {
    report: report(@rita, item.id),
    behavior: @world.behavior(item),
    felt_in: @world.felt_in(item),
    referrals: @world.referrals(at),
  }
}

// Makes one move on both the server and the plain list. Its number keeps its note unlike any other.
fn Story.play(edit self, number: Int) {
  at = Sim.below(recipe_count)
  @may_have_chains = @world.released_with_chains()
  were_harmless = @world.items.map(item => item.is_released and not @may_have_chains.has(item.id))
  match @world.random_move() {
    :approve => @approve(at)
    :rewrite => @rewrite(at, "Returned at step {number}.")
    :refer => @refer(at, "Referred at step {number}.")
    :mark => @mark(at, Sim.below(recipe_count))
    :lift => @lift_oldest_mark()
    :correct_device => @correct_device(at)
    :correct_room => @correct_room()
    :crash => {
      kill()
      start([])
    }
  }

  // Whatever happened, a released recipe gained a chain only if the engineer was warned of it.
  have_chains = @world.released_with_chains()
  expect have_chains.all(id => @may_have_chains.has(id))
  gain = "Now reaches a lock or heater through {@id(at)}."
  for other, edit item in @world.items {
    if were_harmless[other] and have_chains.has(item.id) { item.gains.push(gain) }
  }

  // Nor does a mark ever come to cover two recipes in the catalog.
  expect @world.items.all(item => not item.is_released or @world.blockers(item).is_empty())
}

// The approver quotes a report that was read some time ago, and reads it again for their next try.
fn Story.approve(edit self, at: Int) {
  (earlier, current) = (copy @readings[at], @read_report(at))
  @world.check_report(at, current.report)

  (item, is_engineer) = (copy @world.items[at], Sim.below(2) == 0)
  may_approve = not item.is_released
    and earlier.is_as_good_as(current)
    and @world.blockers(item).is_empty()
    and (is_engineer or not @world.needs_engineer(at))
  expect (accept(if is_engineer { @erin } else { @rita }, earlier.report).status() == 200)
    == may_approve

  @readings[at] = current
  if not may_approve { return }

  // Nobody releases a recipe without having been shown why it was ever returned.
  expect earlier.report.json_at("returns") == json.encode(item.returns)

  @world.items[at].is_released = true
  if not is_engineer { return }
  for kind, warning in @world.warnings(item) {
    if kind is "sensitive_chain" | "indirect_control" { @may_have_chains.add_all(warning.recipes) }
  }
}

// Nothing that an approver agrees to has changed between the two.
fn Reading.is_as_good_as(self, later: Reading) -> Bool {
  ["warnings", "revision"].all(field => @report.json_at(field) == later.report.json_at(field))
    and @behavior == later.behavior
    and @felt_in == later.felt_in
    and @referrals == later.referrals
}

// Returns the recipe, which Ann then revises, or sends back as it was.
fn Story.rewrite(edit self, at: Int, note: Str) {
  item = copy @world.items[at]
  expect send_back(if Sim.below(2) == 0 { @rita } else { @erin }, item.id, note).status() == 200
  words = if Sim.below(4) == 0 { item.words } else { @world.random_words() }
  expect revise(@ann, item.id, words).status() == 200
  @world.items[at] = Item {
    ..item,
    words,
    is_released: false,
    returns: item.returns + [Text(note)],
  }
}

fn Story.refer(edit self, at: Int, note: Str) {
  edit item = @world.items[at]
  may_refer = item.is_released or item.referrals.is_empty()
  expect (refer(@rita, item.id, note).status() == 200) == may_refer
  if may_refer {
    item.is_released = false
    item.referrals.push(Referral { words: item.words, note })
  }
}

fn Story.mark(edit self, at: Int, other: Int) {
  var marked = copy @world
  marked.add_mark(at, other)
  may_mark = at != other
    and not @world.marks.has((at, other))
    and not marked.covered_by(at, other).any(((a, b)) => a.is_released and b.is_released)
  expect (mark(@rita, @id(at), @id(other)).status() == 204) == may_mark
  if may_mark { @world = marked }
}

// It names the two recipes in the other order than they were marked in.
fn Story.lift_oldest_mark(edit self) {
  (a, b) = @world.marks.keys().first() else return
  expect lift(@erin, @id(b), @id(a)).status() == 204
  @world.marks.retain((pair, _) => pair != (a, b) and pair != (b, a))
}

// Corrects the device of the recipe's first action.
fn Story.correct_device(edit self, at: Int) {
  name = samples.draft(@world.items[at].words).actions[0].device
  device = model.random_correction(@world.devices[name])
  reply = @erin.put("/devices/{name}", json.encode(device))
  expect reply.json_at("recalled") == json.encode(@world.correct_device(name, device))
}

fn Story.correct_room(edit self) {
  name = sim.one_of(samples.room_names)
  room = model.random_room(name)
  reply = @erin.put("/rooms/{name}", json.encode(room))
  expect reply.json_at("recalled") == json.encode(@world.correct_room(name, room))
}

// ## Comparing the two

fn World.check_report(self, at: Int, seen: Reply) {
  item = @items[at]
  warnings = json.decode<List<Warning>>(seen.json_at("warnings"))
  expect model.summarize(warnings, @rooms) == @warnings(item)
  expect seen.json_at("referrals") == json.encode(item.referrals.map(referral => referral.note))
  expect seen.json_at("returns") == json.encode(item.returns)
  expect seen.json_at("blocked_by") == json.encode(@blockers(item))
  expect seen.json_at("needs_engineer") == "{@needs_engineer(at)}"
  expect seen.json_at("copies") == json.encode(@listed_copies(at))
}

fn Story.check_lists(self) {
  catalog = anonymous().get("/catalog")
  expect @world.items.all(item => catalog.contains(item.id) == item.is_released)

  queues = ["/queue", "/queue?status=referred", "/queue?status=released"]
  expect needs_in(@rita, queues) == @world.needs(counts_copies: true)
  expect needs_in(@ann, ["/recipes"]) == @world.needs(counts_copies: false)
}

// What these lists say of whether each recipe needs the engineer.
fn needs_in(client: TestClient, paths: [Str]) -> Map<Text, Bool?> {
  items = paths.flat_map(path => json.decode<Listing<RecipeView>>(client.get(path).body).items)
  Map.of(items, item => (item.id, item.needs_engineer))
}

type Length = Int where 20 <= it <= 40

test "the server agrees with a plain list of recipes" (
  length: Length,
  draws_copies: Bool,
  draws_rooms: Bool,
) with scenarios {
  set_time_limit(5m)
  with_rooms((ann, rita, erin) => {
    var story = Story { ann, rita, erin, world: World { draws_copies, draws_rooms } }
    story.add_recipes()
    for number in 0..length {
      story.play(number)
      story.check_lists()
    }

    for item in story.world.items {
      expect gained_chains(ann, item.id).map(((_, note)) => note) == item.gains
    }
  })
}
