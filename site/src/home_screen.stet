// Sends each person to the screen that they use most. A newcomer stays here until they have one.
import icons { Icon }
import router
import ../../src/account
import ./layout { Shell }

fn first_section(me: account.Me) -> Str? {
  if me.may_manage { return "days" }
  if me.may_work_gate { return "gate" }
  if me.may_book { "book" } else { none }
}

view Home() at "/" in Shell {
  live me = await Server.account.me()

  task move_on {
    restart on @me

    if first_section(@me) is some(section) { router.replace("/{section}") }
  }

  if first_section(@me) is none {
    <div class="empty">
      <Icon name={icons.life_buoy}/>
      <h1>"Welcome, {@me.name}"</h1>
      <p>"Ask the pool manager to put you in your household. Then you can book guests here."</p>
    </div>
  }
}
