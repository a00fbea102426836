// Where a planner enters what the gauge shows.
import calls
import widgets/dialog
import ../../share/wording { day_text, liters_text }
import ../../src/gauge { Today }
import ./layout { LitersField }

pub view ReadingDialog(on.close) {
  live loaded = Server.gauge.today()

  <dialog.Dialog aria-label="Tank reading" on.close={on.close()}>
    if @loaded is some(today) {
      <ReadingForm today={today} on.close={on.close()}/>
    } else {
      <div class="skeleton" style.height="14rem"></div>
    }
  </dialog.Dialog>
}

view ReadingForm(today: Today, on.close) {
  live decision = calls.deciding_on(today)

  <form
    on.submit={
      await Server.gauge.record(@decision.seen, form)
      await on.close()
    }
  >
    <h2>"What does the gauge show?"</h2>
    <p class="muted">
      "It last showed {liters_text(today.last_level)}, on {day_text(today.last_read_on)}."
    </p>
    <LitersField label="Level now" name="level" autofocus/>
    <fieldset>
      <legend>"What has already happened today?"</legend>
      for load in today.loads {
        water = "{liters_text(load.liters)} from {load.hauler}"
        if load.is_delivered {
          <label><input type="checkbox" checked disabled/> "{water} was signed for"</label>
        } else {
          <label>
            <input type="checkbox" name="arrived" value={load.id}/> "{water} has arrived"
          </label>
        }
      }
      <label>
        <input type="checkbox" name="is_after_washing" checked={today.is_washing_done}/>
        "The washing is done"
      </label>
    </fieldset>
    <footer>
      <button type="button" on.click={on.close()}>"Cancel"</button>
      <button class="primary">"Save level"</button>
    </footer>
  </form>
}
