// The first screen.
import icons { Icon }
import ../../share/wording { day_text }
import ../../src/account
import ../../src/board { Board }
import ./layout { Shell }
import ./level_chart { LevelChart }
import ./news_list { NewsList }
import ./offer_form { OfferForm }
import ./offer_lists { HaulerLists, PlannerLists }
import ./reading_form { ReadingDialog }
import ./setup_form { SetupForm }
import ./tank_summary { TankSummary }
import ./trial { tried_cards }

view BoardScreen() at "/" in Shell {
  live current = await Server.board.current()
  live is_planner = await Server.account.is_planner()

  if @current is some(shown) {
    <DeliveryBoard board={shown} is_planner={@is_planner}/>
  } else if @is_planner {
    <SetupForm/>
  } else {
    <h1>"Nothing to haul yet"</h1>
    <p class="empty">"You can offer loads here once a planner has set up the plant's tank."</p>
  }
}

view DeliveryBoard(board: Board, is_planner: Bool) {
  var is_offering = false
  var is_reading = false

  <header>
    <hgroup>
      <h1 class="typed">{board.plant_name}</h1>
      <p>"Delivery board for {day_text(board.outlook.today)}"</p>
    </hgroup>
    if is_planner {
      <button on.click={@is_reading = true}><Icon name={icons.gauge}/>"Record the level"</button>
    } else {
      <button class="primary" on.click={@is_offering = true}>
        <Icon name={icons.truck}/>"Offer a load"
      </button>
    }
  </header>
  if board.cards.any(card => card.actions.has(:agree)) {
    <p class="alert warning narrow-only">
      "The plant has proposed another date. Answer it below the chart."
    </p>
  }
  <div class="board">
    <div class="stack outlook">
      <TankSummary board={board}/>
      <LevelChart outlook={board.outlook} trials={tried_cards(board).map(card => card.deal)}/>
    </div>
    <div class="stack loads">
      if is_planner { <PlannerLists board={board}/> } else { <HaulerLists board={board}/> }
      <NewsList/>
    </div>
  </div>
  if @is_reading { <ReadingDialog on.close={@is_reading = false}/> }
  if @is_offering {
    <OfferForm board={board} on.close={@is_offering = false}/>
  }
}
