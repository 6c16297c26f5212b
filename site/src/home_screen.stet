// Sends each person to the screen that they use most. A newcomer stays here until they have one.
import icons { Icon }
import router
import ../../src/account
import ./layout { Shell }

view Home() at "/" in Shell {
  live me = await Server.account.me()

  task move_on {
    restart on @me

    if @me.may_manage {
      router.replace("/households")
    } else if @me.may_book {
      router.replace("/book")
    }
  }

  if not (@me.may_manage or @me.may_book) {
    <div class="empty">
      <Icon name={icons.life_buoy}/>
      <h1>"Welcome, {@me.name}"</h1>
      <p>"Ask the pool manager to put you in your household. Then you can book guests here."</p>
    </div>
  }
}
