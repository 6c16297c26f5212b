// Plays steps that span every route on the server and on the plain model, and compares them.
import test_tabs
import server/scenarios { checkpoint, set_peer, wait }
import ./main { play }
import ./older_data { busy_twins, play_on_older_data }
import ./plain_model { Pool, saved_pool }
import ./steps { Ceiling, Draw, Host, PartySize, Step, busy_pool, compare, opening, take_step }
import ./waiting_mail { news_to }

with scenarios

type Draws = List<Draw> where it.size <= 30

test "the server agrees with a plain list of guests" (draws: Draws) {
  set_time_limit(5m)
  steps = draws.map(draw => draw.any_step())
  play(() => compare(Pool(), opening + steps))
}

test "it agrees on a day that fills, closes and reopens" {
  steps: List<Step> = [
    :book(1, 1, 2, 4, false), :book(1, 1, 2, 3, false), :book(0, 1, 2, 2, false),
    :book(0, 1, 2, 1, false), :cancel(:host(1), :two(2, 7)), :rename(:host(1), :one(3), :other(0)),
    :close(1), :tick(:manager, :one(0), false), :tick(:manager, :one(0), true), :reopen(1),
    :tick(:manager, :one(0), false), :book(0, 1, 1, 4, false), :sleep,
    :cancel(:host(0), :two(4, 0)), :tick(:manager, :one(4), true),
  ]

  play(() => compare(Pool(), opening + steps))
}

test "it agrees on ticks that are taken back, whatever becomes of the guests" {
  steps: List<Step> = [
    :stray_tap(:attendant, :one(0)), :stray_tap(:manager, :one(1)), :stray_tap(:manager, :one(0)),
    :stray_tap(:attendant, :one(0)), :stray_tap(:attendant, :one(2)),
    :stray_tap(:attendant, :one(4)), :cancel(:host(0), :one(1)),
    :rename(:host(0), :one(0), :other(5)), :tick(:manager, :one(2), true), :sleep,
  ]

  play(() => compare(Pool(), opening + steps))
}

// ## Busy waiting lists

type BusyDraws = List<Draw> where it.size <= 20

test "it agrees when days are full and parties wait" (
  parties: [(PartySize, Ceiling); 6],
  draws: BusyDraws,
) {
  set_time_limit(5m)
  steps = draws.map(draw => draw.step_on_lists())
  play(() => compare(busy_pool(parties), steps))
}

const six_parties: List<(PartySize, Ceiling)> = [(3, 12), (1, 5), (1, 2), (2, 4), (4, 14), (1, 5)]

test "it agrees on parties that are passed over, get in together, or run out of time" {
  steps: List<Step> = [
    :cancel(:their_host, :expected(0, 2)), :cancel(:their_host, :expected(0, 4)), :reprice(10, 3),
    :join(2, 1, 3, 3, 9), :nap, :cancel(:their_host, :expected(0, 4)), :reprice(7, 6),
    :cancel(:their_host, :expected(0, 4)), :leave(none, 0), :close(2), :sleep,
  ]

  play(() => compare(busy_pool(six_parties), steps))
}

test "it agrees on moves that let parties in, are refused, or come back" {
  steps: List<Step> = [
    :move(some(:their_host), :expected_together(0, 2), 2, false),
    :move(some(:their_host), :expected_together(0, 4), 3, false),
    :move(some(:their_host), :expected_together(0, 4), 3, false),
    :cancel(:their_host, :expected(0, 4)),
    :move(some(:their_host), :expected_together(9, 3), 3, false),
    :reprice(10, 3),
    :move(some(:their_host), :expected_together(4, 2), 1, false),
    :close(2),
    :move(some(:their_host), :expected_together(0, 1), 2, false),
    :sleep,
    :reopen(2),
    :move(none, :one(0), 2, false),
    :move(none, :one(17), 2, false),
    :move(some(:their_host), :expected_together(0, 4), 2, false),
  ]

  play(() => compare(busy_pool(six_parties), steps))
}

// ## Mail that comes late

type LateDraws = List<Draw> where it.size <= 8

test "a mail tells of the guests who have their places when it's sent, whatever came before" (
  draws: LateDraws,
) {
  set_time_limit(5m)
  steps = draws.map(draw => draw.step_on_admitted())
  play(() => {
    var pool = busy_pool([(3, 12), (1, 5), (2, 10), (2, 7), (1, 5), (2, 10)])
    since = checkpoint()
    set_peer("smtp", :down)
    for _ in 0..2 { take_step(edit pool, :cancel(:their_host, :expected(0, 4))) }
    for step in steps { take_step(edit pool, step) }

    set_peer("smtp", :ok)
    wait(30m)
    for host in 0..4 {
      expect news_to("host{host}", since).sorted() == pool.mail_for(host).sorted()
    }
  })
}

// ## Names that an earlier release told apart

type TwinDraws = List<Draw> where it.size <= 12

test "it agrees on saved guests and parties whose names now count as the same" (draws: TwinDraws) {
  set_time_limit(5m)
  steps = draws.map(draw => draw.step_on_names())
  play_on_older_data(busy_twins, () => compare(saved_pool(), steps))
}

// ## The notices about closed days

// Today closes and reopens. One household's first guest was in by then, and the other's last.
const storm: List<Step> = [:tick(:manager, :one(3), true), :close(1), :reopen(1)]

type FewDraws = List<Draw> where it.size <= 8

test "a household is told of a closing until it books that day again" (host: Host, draws: FewDraws)
    with test_tabs {
  set_time_limit(5m)
  steps = draws.map(draw => draw.any_step())
  play(() => {
    var pool = Pool()
    for step in opening + storm { take_step(edit pool, step) }
    pool.book(host, 1, ["Eve"], false)
    for step in steps {
      before = (copy pool.rows, copy pool.closed, pool.today)
      take_step(edit pool, step)

      // Opening the pages is slow, and many steps are refused.
      if (pool.rows, pool.closed, pool.today) != before { pool.expect_same_notices() }
    }
  })
}
