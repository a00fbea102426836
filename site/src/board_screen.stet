// The first screen.
import ../../share/wording { day_text }
import ../../src/account
import ../../src/board
import ./layout { Shell }
import ./level_chart { LevelChart }
import ./setup_form { SetupForm }
import ./tank_summary { TankSummary }

view BoardScreen() at "/" in Shell {
  live current = await Server.board.current()
  live is_planner = await Server.account.is_planner()

  if @current is some(shown) {
    <header>
      <hgroup><h1>{shown.plant_name}</h1><p>{day_text(shown.outlook.today)}</p></hgroup>
    </header>
    <TankSummary board={shown}/>
    <LevelChart outlook={shown.outlook}/>
  } else if @is_planner {
    <SetupForm/>
  } else {
    <h1>"Nothing to haul yet"</h1>
    <p class="empty">"You can offer loads here once a planner has set up the plant's tank."</p>
  }
}
