// Plays steps that span every route on the server and on the plain model, and compares them. The
// tests of mail, notices and older data each have a run on that model too.
import server/scenarios
import ./main { play }
import ./plain_model { Pool }
import ./steps { Ceiling, Draw, PartySize, Step, busy_pool, compare, opening }

with scenarios

type Draws = List<Draw> where it.size <= 30

test "the server agrees with a plain list of guests" (draws: Draws) {
  set_time_limit(5m)
  steps = draws.map(draw => draw.any_step())
  play(() => compare(Pool(), opening + steps))
}

test "it agrees on a day that fills, closes and reopens" {
  steps: List<Step> = [
    :book(1, 1, 2, 4, false), :book(1, 1, 2, 3, false), :book(0, 1, 2, 2, false),
    :book(0, 1, 2, 1, false), :cancel(:host(1), :two(2, 7)), :rename(:host(1), :one(3), :other(0)),
    :close(1), :tick(:manager, :one(0), false), :tick(:manager, :one(0), true), :reopen(1),
    :tick(:manager, :one(0), false), :book(0, 1, 1, 4, false), :sleep,
    :cancel(:host(0), :two(4, 0)), :tick(:manager, :one(4), true),
  ]

  play(() => compare(Pool(), opening + steps))
}

test "it agrees on ticks that are taken back, whatever becomes of the guests" {
  steps: List<Step> = [
    :stray_tap(:attendant, :one(0)), :stray_tap(:manager, :one(1)), :stray_tap(:manager, :one(0)),
    :stray_tap(:attendant, :one(0)), :stray_tap(:attendant, :one(2)),
    :stray_tap(:attendant, :one(4)), :cancel(:host(0), :one(1)),
    :rename(:host(0), :one(0), :other(5)), :tick(:manager, :one(2), true), :sleep,
  ]

  play(() => compare(Pool(), opening + steps))
}

// ## Busy waiting lists

type BusyDraws = List<Draw> where it.size <= 20

test "it agrees when days are full and parties wait" (
  parties: [(PartySize, Ceiling); 6],
  draws: BusyDraws,
) {
  set_time_limit(5m)
  steps = draws.map(draw => draw.step_on_lists())
  play(() => compare(busy_pool(parties), steps))
}

const six_parties: List<(PartySize, Ceiling)> = [(3, 12), (1, 5), (1, 2), (2, 4), (4, 14), (1, 5)]

test "it agrees on parties that are passed over, get in together, or run out of time" {
  steps: List<Step> = [
    :cancel(:their_host, :expected(0, 2)), :cancel(:their_host, :expected(0, 4)), :reprice(10, 3),
    :join(2, 1, 3, 3, 9), :nap, :cancel(:their_host, :expected(0, 4)), :reprice(7, 6),
    :cancel(:their_host, :expected(0, 4)), :leave(none, 0), :close(2), :sleep,
  ]

  play(() => compare(busy_pool(six_parties), steps))
}

test "it agrees on moves that let parties in, are refused, or come back" {
  steps: List<Step> = [
    :move(some(:their_host), :expected_together(0, 2), 2, false),
    :move(some(:their_host), :expected_together(0, 4), 3, false),
    :move(some(:their_host), :expected_together(0, 4), 3, false),
    :cancel(:their_host, :expected(0, 4)),
    :move(some(:their_host), :expected_together(9, 3), 3, false),
    :reprice(10, 3),
    :move(some(:their_host), :expected_together(4, 2), 1, false),
    :close(2),
    :move(some(:their_host), :expected_together(0, 1), 2, false),
    :sleep,
    :reopen(2),
    :move(none, :one(0), 2, false),
    :move(none, :one(17), 2, false),
    :move(some(:their_host), :expected_together(0, 4), 2, false),
  ]

  play(() => compare(busy_pool(six_parties), steps))
}
