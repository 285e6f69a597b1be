test "members take turns in the order that they joined" {
  var rota = Rota.new()
  expect rota.next() is none
  for id in [3, 1, 3, 2] { rota.join(id) }
  expect rota.next() == 3 and rota.next() == 1

  rota.leave(3)
  rota.join(4)
  expect rota.next() == 2 and rota.next() == 4 and rota.next() == 1
}

type Guest = Int where 3 <= it <= 6
type Event = join(Guest) | leave(Guest) | turn

test "however others come and go, two that stay are never more than a turn apart" (
  events: List<Event>,
) {
  var rota = Rota.new(), turns = Map<Id, Int>()
  rota.join(1)
  rota.join(2)
  for event in events {
    match event {
      :join(id) => rota.join(id)
      :leave(id) => rota.leave(id)
      :turn => turns.increment(rota.next() else panic("two members stay"))
    }

    expect (turns.get(1) else 0) - (turns.get(2) else 0) is 0 | 1
  }
}
