// Plays generated stories on the real server and on a plain list of recipes, and compares the two.
import json { Json }
import sim
import server/scenarios { anonymous, kill, start }
import ./model { Summaries }
import ./report as findings { Warning }
import ./samples
import ./scenes {
  accept, hire, log_in, mark, report, revise, send_back, send_on, sign_up, submit, with_server,
}
import ./tracing { Behavior }

type Place = waiting | released
data Item { id: Text, words: Text, place: Place = :waiting, is_referred: Bool = false }

data Warnings is Json { warnings: List<Warning> }

fn Item.behavior(self) -> Behavior { Behavior { ..samples.behavior(@words), id: @id } }

fn expected_warnings(item: Item, items: [Item]) -> Summaries {
  others = items.filter(other => other.place is :released and other.id != item.id)
  model.expected(([item] + others).map(one => one.behavior()))
}

fn has_chain(item: Item, items: [Item]) -> Bool {
  expected_warnings(item, items).has("sensitive_chain")
}

type Length = Int where 20 <= it <= 40

test "the server agrees with a plain list of recipes" (length: Length) with scenarios {
  set_time_limit(5m)
  with_server(() => {
    (ann, rita, erin) = (sign_up("ann"), hire("rita", :reviewer), log_in("erin"))
    var items = List.filled_by(6, _ => {
      words = model.random_words()
      Item { id: submit(ann, words), words }
    })

    var seen = items.map(item => report(rita, item.id)), pairs = Set<(Int, Int)>()
    for _ in 0..length {
      (at, other) = (Sim.below(6), Sim.below(6))
      item = copy items[at]
      match Sim.below(12) {
        0 => {
          expect send_back(rita, item.id).status() == 200
          words = model.random_words()
          expect revise(ann, item.id, words).status() == 200
          items[at] = Item { ..item, words, place: :waiting }
        }
        1 => {
          expect (send_on(rita, item.id).status() == 200)
            == (item.place is :released or not item.is_referred)
          items[at] = Item { ..item, place: :waiting, is_referred: true }
        }
        2 => {
          may_mark = at != other
            and not pairs.has((at, other))
            and not (item.place is :released and items[other].place is :released)
          expect (mark(rita, item.id, items[other].id).status() == 204) == may_mark
          if may_mark { pairs.extend([(at, other), (other, at)]) }
        }
        3 => {
          kill()
          start([])
        }
        else => {
          // The approver read the report some time ago, and reads it again for their next try.
          (current, is_engineer) = (report(rita, item.id), Sim.below(2) == 0)
          expect model.summarize(json.decode<Warnings>(current.body).warnings)
            == expected_warnings(item, items)
          may_approve = item.place is :waiting
            and ["warnings", "revision"].all(
              field => current.json_at(field) == seen[at].json_at(field)
            )
            and not pairs.any(pair => pair.0 == at and items[pair.1].place is :released)
            and (is_engineer or not (item.is_referred or has_chain(item, items)))

          expect (accept(if is_engineer { erin } else { rita }, seen[at]).status() == 200)
            == may_approve
          seen[at] = current
          if not may_approve { continue }

          // Whatever a reviewer approves, no recipe in the catalog gains a chain.
          before = items.filter(one => one.place is :released and has_chain(one, items))
          items[at].place = :released
          expect is_engineer
            or before == items.filter(one => one.place is :released and has_chain(one, items))
        }
      }

      listed = anonymous().get("/catalog")
      expect items.all(one => listed.contains(one.id) == (one.place is :released))
    }
  })
}
