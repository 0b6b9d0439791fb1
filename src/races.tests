// Two people change one container at once. Either may come first, and the result has to be that of
// one order or the other.
import calls { Edit }
import tasks
import server/scenarios
import ./account_helpers { new_chef }
import ./board
import ./corrections
import ./deliveries { DeliveryDetails }
import ./helpers { deliver, delivery_of, mix_of, open_kitchen, seen_contents, weights_left }
import ./main { play }
import ./mistakes
import ./splitting
import ./stock

with scenarios

// Returns the two statuses. The head start makes sure that each gets to come first.
fn race(head_start: Int?, first: fn() -> Int, second: fn() -> Int) -> List<Int> {
  statuses = tasks.map_index(2, i => {
    if head_start is some(leader) and leader != i { _ = tasks.sleep(1s) }
    if i == 0 { first() } else { second() }
  })

  if head_start is some(leader) { expect statuses[leader] == 200 }
  statuses
}

test "a delivery isn't both made lighter and drawn from as if it weren't" {
  play(() => {
    (ann, ines) = (open_kitchen(), new_chef("Ines"))
    (cream, seen) = (deliver(ann, "Cream", 1000), delivery_of(ann, "Cream", 1000))
    correcting =
      Server.corrections.correct(cream, Edit.of(seen, DeliveryDetails { ..seen, weight: 0.5 }))
    head_start = each(none, some(0), some(1))
    simulate(only: [], () => {
      statuses = race(
        head_start,
        () => ines.post_call(correcting).status(),
        () => ann.post_call(Server.stock.use_some(cream, 700)).status(),
      )
      expect statuses.sorted() == [200, 400]
      expect weights_left(ann) == [(cream, if statuses[0] == 200 { 500 } else { 300 })]
    })
  })
}

test "a mixture that's made as its ingredient is found to be old is refused, or listed to discard" {
  play(() => {
    (ann, ines) = (open_kitchen(), new_chef("Ines"))
    (cream, dill) = (deliver(ann, "Cream", 1000), deliver(ann, "Dill", 50))
    older = Edit.of(delivery_of(ann, "Dill", 50), delivery_of(ann, "Dill", 50, days_ago: 4))
    head_start = each(none, some(0), some(1))
    simulate(only: [], () => {
      statuses = race(
        head_start,
        () => ines.post_call(Server.corrections.correct(dill, older)).status(),
        () => ann.post_call(mix_of("Sauce", [(cream, 400), (dill, 10)])).status(),
      )
      lists = ann.send(Server.board.for_today())
      expect lists.use_first.map(it => it.number) == [cream]
      if statuses == [200, 200] {
        expect lists.discard.map(it => it.title) == ["Dill #2", "Sauce #3"]
      } else {
        expect statuses == [200, 400] and lists.discard.map(it => it.title) == ["Dill #2"]
      }
    })
  })
}

test "a container isn't both taken back and split" {
  play(() => {
    (ann, ines) = (open_kitchen(), new_chef("Ines"))
    cream = deliver(ann, "Cream", 1000)
    undoing = Server.mistakes.take_back_container(seen_contents(ines, cream))
    head_start = each(none, some(0), some(1))
    simulate(only: [], () => {
      statuses = race(
        head_start,
        () => ines.post_call(undoing).status(),
        () => ann.post_call(Server.splitting.split(cream, [300], "")).status(),
      )
      if statuses == [200, 400] {
        expect weights_left(ann) == []
      } else {
        expect statuses == [400, 200] and weights_left(ann) == [(1, 700), (2, 300)]
      }
    })
  })
}

test "a use that two people take back at once is put back once" {
  play(() => {
    (ann, ines) = (open_kitchen(), new_chef("Ines"))
    cream = deliver(ann, "Cream", 1000)
    ann.send(Server.stock.use_some(cream, 700))
    undoing = Server.mistakes.take_back_draw(
      ann.send(Server.stock.finish(seen_contents(ann, cream), :used))
    )
    simulate(only: [], () => {
      statuses =
        race(none, () => ines.post_call(undoing).status(), () => ann.post_call(undoing).status())
      expect statuses == [200, 200] and weights_left(ann) == [(cream, 300)]
    })
  })
}
