// The first screen, which depends on who is looking.
import ../../share/room { Room }
import ../../src/account
import ../../src/garden
import ../../src/plans
import ./matches { Matches }
import ./season_screen { SeasonScreen }
import ./shell { Shell }

view HomeScreen() at "/" in Shell {
  live me = await Server.account.me()
  live plants = await Server.garden.plants()
  live workload = await Server.plans.mine()
  live room = Room(@workload)

  if @me.role is :illustrator {
    <Matches me={@me} plants={@plants} room={@room}/>
  } else {
    <SeasonScreen me={@me} plants={@plants}/>
  }
}
