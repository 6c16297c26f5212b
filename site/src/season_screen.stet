// Where a manager starts a season, or changes the one that's under way.
import editing { Draft }
import locale
import widgets/toasts
import ../../share/pricing { Pricing, Step }
import ../../share/terms { Terms }
import ../../src/seasons { Current }
import ./layout { Shell }
import ./terms_fields { TermsFields }

view SeasonScreen() at "/season" in Shell {
  live current = await Server.seasons.current()
  var is_starting_next = false

  <title>"Season"</title>
  <header>
    <hgroup>
      <h1>"Season"</h1><p>"When guests can come, how many, and what each one costs."</p>
    </hgroup>
  </header>
  if @current is some(season) and not (season.is_over and @is_starting_next) {
    if season.is_over {
      <div class="alert row">
        <p>
          "This season is over. Starting the next gives each household its whole allowance again."
        </p>
        <button class="end" on.click={@is_starting_next = true}>"Set up the next season"</button>
      </div>
    }
    <SeasonEditor season={season}/>
  } else {
    <NewSeasonForm last={@current?.terms} on.start={@is_starting_next = false}/>
  }
}

view SeasonEditor(season: Current) {
  var draft = Draft.of(season.terms)

  <form
    class="full-width"
    edits={edit @draft}
    key={season.number}
    on.submit={
      await Server.seasons.change(form)
      toasts.show("The season is saved.", kind: :success)
    }
  >
    <TermsFields terms={edit @draft}/>
    <footer><button class="primary">"Save"</button></footer>
  </form>
}

const suggested_pricing = Pricing {
  daily_limit: 40,
  steps: [Step { after: 15, points: 2 }, Step { after: 30, points: 3 }],
}

view NewSeasonForm(last: Terms?, on.start) {
  var draft = Draft<Terms>.blank().preset((edit new) => {
    new.time_zone.set(last?.time_zone else locale.zone_name() else "")
    new.pricing.set(last?.pricing else suggested_pricing)
  })

  <form
    class="full-width"
    edits={edit @draft}
    key={0}
    on.submit={
      await Server.seasons.start(form)
      toasts.show("Households can now book their guests.", kind: :success)
      await on.start()
    }
  >
    <TermsFields terms={edit @draft}/>
    <footer><button class="primary">"Start the season"</button></footer>
  </form>
}
