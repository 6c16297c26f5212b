// The season a month at a time. Each day is drawn as a pool that fills as guests are booked.
import locale
import time { YearMonth }
import widgets/tabs
import ../../share/wording
import ../../src/calendar { Calendar, Day }

fn months_of(season: Calendar) -> List<YearMonth> {
  (some(first), some(last)) = (season.days.first(), season.days.last()) else return []
  first.date.year_month().through(last.date.year_month())
}

// The season's month that's nearest to the one that was asked for, or else to today.
pub fn month_to_show(season: Calendar, asked: YearMonth?) -> YearMonth {
  wanted = asked else season.today.year_month()
  months_of(season).min_by(month => month.months_until(wanted).abs()) else wanted
}

pub view MonthGrid(season: Calendar, month: YearMonth, on.month: YearMonth, tile: view(Day)) {
  live first_weekday = locale.first_weekday()
  live spans_years = season.days.first()?.date.year != season.days.last()?.date.year

  <div class="stack">
    <tabs.Tabs
      id="months"
      aria-label="Months"
      items={months_of(season)}
      selected={month}
      on.select={on.month(value)}
    >
      view label(choice) {
        {locale.month_name(choice.month)}
        if @spans_years { " {choice.year}" }
      }
    </tabs.Tabs>
    <tabs.Panel id="months">
      <div class="week" aria-hidden="true">
        for i in 0..7 {
          <span>{locale.weekday_name((@first_weekday + i - 1) % 7 + 1, short: true)}</span>
        }
      </div>
      <ol class="days">
        for day in season.days if day.date.year_month() == month {
          column = (day.date.weekday() - @first_weekday).floor_mod(7) + 1
          <li
            style.grid-column-start="{column}"
            class.past={day.date < season.today}
            class.closed={day.closed_for is not none}
            class.today={day.date == season.today}
          >
            <div class="basin">
              <div
                class="water"
                style.height="{min(100, 100 * day.booked / season.pricing.daily_limit)}%"
              ></div>
            </div>
            <span class="date" aria-hidden="true">"{day.date.day}"</span>
            tile(day)
          </li>
        }
      </ol>
    </tabs.Panel>
  </div>
}

// How many parties wait for a day. `own_turn` is the reader's, if they have one.
pub view WaitingCount(count: Int, own_turn: Int? = none) {
  if count > 0 {
    <small class="waiting">"{count} wait"<span class="wide-only">"ing"</span></small>
  }
  if own_turn is some(turn) {
    <small class="waiting turn">"Yours {wording.ordinal(turn)}"</small>
  }
}

// The same in words, to end a day's label.
pub fn waiting_label(count: Int, own_turn: Int? = none) -> Text {
  if count == 0 { return "" }
  own: Text = if own_turn is some(turn) { ", yours {wording.ordinal(turn)}" } else { "" }
  ", {wording.parties(count)} waiting{own}"
}

// What's written on a day: a figure with its unit, and a line of detail.
pub view Tile(figure: Str, unit: Str = "", detail: Str = "", children: view(), ...button) {
  <button class="plain tile" ...>
    children()
    <span class="figure">
      <strong class.long={unit.is_empty() or figure.size > 3}>{figure}</strong>
      " "
      <small class="unit">{unit}</small>
    </span>
    <small class="detail wide-only">{detail}</small>
  </button>
}
