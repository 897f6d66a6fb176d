// The first screen, which is about the market that's open now.
import icons { Icon }
import ../../src/account
import ./layout { Shell }

view MarketScreen() at "/" in Shell {
  live role = await Server.account.my_role()

  <title>"Market"</title>
  if @role is :waiting { <WaitingNotice/> } else { <h1>"Wheat market"</h1> }
}

view WaitingNotice() {
  <div class="empty">
    <Icon name={icons.hourglass}/>
    <h1>"You're on the list"</h1>
    <p>"The market will show here once the manager has let you in as a farmer or a mill."</p>
  </div>
}
