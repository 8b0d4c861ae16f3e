// Messages that belong to another pairing of roles, or to a plain exchange.

import rangemap { Exchange, Refusal, Role, Sync }
import ./pair { Pair }
import ./sync_helpers { laptop, phone }

test "a joiner refuses every other pairing's opening, and then completes the right one" {
  (role, limit) = (each(Role.all), each(9, 10, 16, 17, 1200))
  var pair = Pair([phone(), laptop()], role, (limit, limit))
  for wrong in Role.all.filter(other => other != role) {
    (_, opening) = Sync.start(pair.maps[0], wrong, limit, id: 1)
    expect pair.sides[1].receive(pair.maps[1], opening) fails :mismatched
  }

  (_, plain_opening) = Exchange.start(pair.maps[0], limit, id: 1)
  expect pair.sides[1].receive(pair.maps[1], plain_opening) fails :damaged

  pair.finish()
  pair.check_results([phone(), laptop()], role)
}

test "in the middle of a sync, only a joiner calls another pairing's opening mismatched" {
  role = each(Role.all)
  var pair = Pair([phone(), laptop()], role, (20, 20))
  (_, opening) = Sync.start(pair.maps[0], each(Role.all.filter(other => other != role)), 20, id: 2)
  while not pair.is_over {
    turn = pair.receiver()
    expected = if turn == 0 { Refusal.damaged } else { Refusal.mismatched }
    expect pair.refusal_of(turn, opening) == expected
    pair.step()
  }

  expect pair.refusal_of(0, opening) == :ended and pair.refusal_of(1, opening) == :ended
  pair.check_results([phone(), laptop()], role)
}

test "a sync and a plain exchange refuse each other's messages, though their ids are the same" {
  (role, limit) = (each(Role.all), each(9, 1200))
  var sync = Pair([phone(), laptop()], role, (limit, limit))
  var exchange = Pair([phone(), laptop()], none, (limit, limit))
  while not exchange.is_over {
    turn = sync.receiver()
    expect exchange.refusal_of(turn, sync.latest()) == :damaged
    expect sync.refusal_of(turn, exchange.latest()) == :damaged
    exchange.step()
    sync.step()
  }
}
