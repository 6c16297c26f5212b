// The fields for a season's terms, which the forms that start and edit one share.
import editing { Draft }
import icons { Icon }
import text_search
import widgets/combobox
import ../../share/pricing { Pricing, max_steps }
import ../../share/terms { Terms }
import ../../src/seasons
import ./lanes { Staircase }
import ./layout { Field }

pub view TermsFields(edit terms: Draft<Terms>) {
  <div class="columns">
    <div class="card stack">
      <h2>"Dates"</h2>
      <Field label="First day" type="date" value={edit @terms.opens} required/>
      <Field label="Last day" type="date" value={edit @terms.closes} required/>
      <TimeZoneField zone={edit @terms.time_zone}/>
    </div>
    <div class="card stack wide"><PricingFields pricing={edit @terms.pricing}/></div>
  </div>
}

view TimeZoneField(edit zone: Draft<Text>) {
  live names = Server.seasons.time_zones()
  live typed = @zone.text().replace(" ", "_")
  live matches = (@names else []).filter(name => text_search.contains(name, @typed))

  <label>
    "The pool's time zone"
    <combobox.Combobox
      aria-label="The pool's time zone"
      text={@zone.text()}
      options={@matches[..min(50, @matches.size)]}
      on.input={@zone.set(value)}
      on.pick={@zone.set(value)}
    >
      view row(name) { {name} }
    </combobox.Combobox>
  </label>
}

view PricingFields(edit pricing: Draft<Pricing>) {
  <hgroup>
    <h2>"Limit and steps"</h2>
    <p>
      "The first guests on a day cost 1 point each. Those who are already booked keep their price. Saving books any waiting party that can then get in."
    </p>
  </hgroup>
  <Field
    label="Daily guest limit"
    type="number"
    min="1"
    value={edit @pricing.daily_limit}
    required
  />
  for i, _ in @pricing.steps key i {
    <div class="step">
      <Field
        label="After guest"
        type="number"
        aria-label="After guest, step {i + 1}"
        value={edit @pricing.steps[i].after}
        required
      />
      <Field
        label="Points each"
        type="number"
        aria-label="Points each, step {i + 1}"
        value={edit @pricing.steps[i].points}
        required
      />
      <button
        type="button"
        class="ghost icon"
        aria-label="Remove step {i + 1}"
        on.click={_ = @pricing.steps.remove(i)}
      >
        <Icon name={icons.x}/>
      </button>
    </div>
  }
  if @pricing.steps.size < max_steps {
    <div>
      <button type="button" on.click={_ = @pricing.steps.add()}>
        <Icon name={icons.plus}/>"Add a step"
      </button>
    </div>
  }
  if @pricing.value() is some(valid) { <Staircase pricing={valid}/> }
}
