// A day's places, drawn as a pool with a lane for each price.
import ../../share/pricing { Pricing }
import ../../share/wording

// The places from `after + 1` to `last`.
data Lane { key after: Int, last: Int, points: Int }

fn lanes_of(pricing: Pricing) -> List<Lane> {
  var lanes = List<Lane>(), after = 0
  for last in pricing.steps.map(step => step.after) + [pricing.daily_limit] {
    lanes.push(Lane { after, last, points: pricing.price_of(last) })
    after = last
  }

  lanes
}

fn Lane.size(self) -> Int { @last - @after }

// How many of the day's first `count` guests are in this lane.
fn Lane.share_of(self, count: Int) -> Int { (count - @after).clamp(0, @size()) }

fn percent(count: Int, whole: Int) -> F64 { 100.0 * F64(count) / F64(whole) }

fn Lane.title(self) -> Text {
  if @size() == 1 { "Guest {@last}" } else { "Guests {@after + 1}–{@last}" }
}

// Shows where in a day each price begins and ends.
pub view Staircase(pricing: Pricing) {
  <ol class="lanes">
    for lane in lanes_of(pricing) {
      <li>
        <span>{lane.title()}</span>
        <div class="lane">
          <div style.width="{percent(lane.after, pricing.daily_limit)}%"></div>
          <div class="taken" style.width="{percent(lane.size(), pricing.daily_limit)}%"></div>
        </div>
        <strong>{wording.points(lane.points)}</strong>
      </li>
    }
  </ol>
}

// `party` is how many would join the `booked` guests.
pub view Lanes(pricing: Pricing, booked: Int, party: Int) {
  <ol class="lanes">
    for lane in lanes_of(pricing) {
      taken = lane.share_of(booked)
      joining = lane.share_of(booked + party) - taken
      yours = if joining > 0 { ", {joining} for your party" } else { "" }
      <li>
        <span>{lane.title()}</span>
        <div class="lane" role="img" aria-label="{taken} of {lane.size()} taken{yours}">
          <div class="taken" style.width="{percent(taken, lane.size())}%"></div>
          <div class="joining" style.width="{percent(joining, lane.size())}%">
            if joining > 0 { "{joining}" }
          </div>
        </div>
        <strong>{wording.points(lane.points)}</strong>
      </li>
    }
  </ol>
}
