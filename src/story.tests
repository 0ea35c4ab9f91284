// Plays generated stories on the real server and on a plain list of recipes, and compares the two.
import json { Json }
import sim
import server/scenarios { anonymous, kill, start }
import ./home { Device }
import ./model { Summaries }
import ./report as findings { Warning }
import ./samples
import ./scenes {
  accept, hire, log_in, mark, report, revise, send_back, send_on, sign_up, submit, with_server,
}
import ./tracing { Behavior }

type Place = waiting | released
data Item { id: Text, words: Text, place: Place = :waiting, referrals: Int = 0 }

// What the server should have stored.
data World { items: List<Item>, devices: Map<Text, Device> = samples.devices() }

data Warnings is Json { warnings: List<Warning> }

fn World.behavior(self, item: Item) -> Behavior {
  Behavior { ..samples.behavior(item.words, @devices), id: item.id }
}

fn World.warnings(self, item: Item) -> Summaries {
  others = @items.filter(other => other.place is :released and other.id != item.id)
  model.expected(([item] + others).map(one => @behavior(one)))
}

fn World.has_chain(self, item: Item) -> Bool { @warnings(item).has("sensitive_chain") }

fn World.released_with_chains(self) -> Set<Text> {
  Set.of(@items.filter(item => item.place is :released and @has_chain(item)).map(item => item.id))
}

// Returns the recipes that leave the catalog, which are those that now do something else.
fn World.correct(edit self, name: Str, device: Device) -> List<Text> {
  earlier = copy self
  @devices[name] = device
  var recalled = List<Text>()
  for at, item in earlier.items {
    (was, now) = (earlier.behavior(item), @behavior(item))
    meanings = [was, now].map(one => one.commands.map(it => (it.kind, Set.of(it.effects))))
    if item.place is :released and meanings[0] != meanings[1] {
      @items[at].place = :waiting
      recalled.push(item.id)
    }
  }

  recalled
}

type Length = Int where 20 <= it <= 40

test "the server agrees with a plain list of recipes" (length: Length) with scenarios {
  set_time_limit(5m)
  with_server(() => {
    (ann, rita, erin) = (sign_up("ann"), hire("rita", :reviewer), log_in("erin"))
    var world = World {
      items: List.filled_by(6, _ => {
        words = model.random_words()
        Item { id: submit(ann, words), words }
      }),
    }

    // The report that each recipe's approver last read, what the recipe did then, and how often it
    // had been referred.
    var seen = world.items.map(item => (report(rita, item.id), world.behavior(item), 0))
    var pairs = Set<(Int, Int)>()
    for _ in 0..length {
      (at, other) = (Sim.below(6), Sim.below(6))
      (item, partner) = (copy world.items[at], copy world.items[other])
      var may_have_chains = world.released_with_chains()
      match Sim.below(15) {
        0 => {
          expect send_back(rita, item.id).status() == 200
          words = model.random_words()
          expect revise(ann, item.id, words).status() == 200
          world.items[at] = Item { ..item, words, place: :waiting }
        }
        1 => {
          may_refer = item.place is :released or item.referrals == 0
          expect (send_on(rita, item.id).status() == 200) == may_refer
          if may_refer {
            world.items[at] = Item { ..item, place: :waiting, referrals: item.referrals + 1 }
          }
        }
        2 => {
          may_mark = at != other
            and not pairs.has((at, other))
            and not (item.place is :released and partner.place is :released)
          expect (mark(rita, item.id, partner.id).status() == 204) == may_mark
          if may_mark { pairs.extend([(at, other), (other, at)]) }
        }
        3 => {
          kill()
          start([])
        }
        4 | 5 => {
          name = samples.draft(item.words).actions[0].device
          device = model.random_correction(world.devices[name])
          expect erin.put("/devices/{name}", json.encode(device)).json_at("recalled")
            == json.encode(world.correct(name, device))
        }
        6 => if pairs.keys().first() is some((a, b)) {
          path = "/recipes/{world.items[b].id}/incompatible/{world.items[a].id}"
          expect erin.delete(path).status() == 204
          pairs.retain(pair => pair != (a, b) and pair != (b, a))
        }
        else => {
          // The approver read the report some time ago, and reads it again for their next try.
          (current, is_engineer) = (report(rita, item.id), Sim.below(2) == 0)
          (earlier, earlier_behavior, earlier_referrals) = copy seen[at]
          expect model.summarize(json.decode<Warnings>(current.body).warnings)
            == world.warnings(item)
          expect current.int_at("referrals.size") == item.referrals
          may_approve = item.place is :waiting
            and ["warnings", "revision"].all(
              field => current.json_at(field) == earlier.json_at(field)
            )
            and earlier_behavior == world.behavior(item)
            and earlier_referrals == item.referrals
            and not pairs.any(pair => pair.0 == at and world.items[pair.1].place is :released)
            and (is_engineer or not (item.referrals > 0 or world.has_chain(item)))

          expect (accept(if is_engineer { erin } else { rita }, earlier).status() == 200)
            == may_approve
          seen[at] = (current, world.behavior(item), item.referrals)
          if may_approve { world.items[at].place = :released }
          if may_approve and is_engineer {
            for kind, warning in world.warnings(item) {
              if kind is "sensitive_chain" | "indirect_control" {
                may_have_chains.add_all(warning.recipes)
              }
            }
          }
        }
      }

      // Whatever happened, a released recipe gained a chain only if the engineer was warned of it.
      expect world.released_with_chains().all(id => may_have_chains.has(id))

      listed = anonymous().get("/catalog")
      expect world.items.all(one => listed.contains(one.id) == (one.place is :released))
    }
  })
}
