// Where a planner enters what the gauge shows.
import calls
import widgets/dialog
import ../../share/wording { day_text, liters_text }
import ../../src/gauge { Today }
import ./layout { LitersField }

// `ticked_id` is a load from an earlier day that the planner has chosen to sign for.
pub view ReadingDialog(ticked_id: Str? = none, on.close) {
  live loaded = Server.gauge.today()

  <dialog.Dialog aria-label="Tank reading" on.close={on.close()}>
    if @loaded is some(today) {
      <ReadingForm today={today} ticked_id={ticked_id} on.close={on.close()}/>
    } else {
      <div class="skeleton" style.height="14rem"></div>
    }
  </dialog.Dialog>
}

view ReadingForm(today: Today, ticked_id: Str?, on.close) {
  live decision = calls.deciding_on(today)
  live earlier = today.loads.filter(load => load.day < today.day)

  <form
    on.submit={
      await Server.gauge.record(@decision.seen, form)
      await on.close()
    }
  >
    <h2>"What does the gauge show?"</h2>
    <p class="muted">
      "It last showed {liters_text(today.last_level)}, on {day_text(today.last_read_on)}."
    </p>
    <LitersField label="Level now" name="level" autofocus/>
    <fieldset>
      <legend>"What has already happened today?"</legend>
      for load in today.loads if load.day == today.day {
        water = "{liters_text(load.liters)} from {load.hauler}"
        if load.is_delivered {
          <label>
            <input type="checkbox" checked disabled/> <span class="typed">
              "{water} was signed for"
            </span>
          </label>
        } else {
          <label>
            <input type="checkbox" name="arrived" value={load.id}/> <span class="typed">
              "{water} has arrived"
            </span>
          </label>
        }
      }
      <label>
        <input type="checkbox" name="is_after_washing" checked={today.is_washing_done}/>
        "The washing is done"
      </label>
    </fieldset>
    if not @earlier.is_empty() {
      <fieldset>
        <legend>"Which loads from earlier days have arrived?"</legend>
        for load in @earlier {
          <label>
            <input type="checkbox" name="arrived" value={load.id} checked={load.id == ticked_id}/>
            <span class="typed">
              "{liters_text(load.liters)} from {load.hauler}, due {day_text(load.day)}"
            </span>
          </label>
        }
        <small class="muted">
          "Ticking one signs for it, and adds nothing to the level above."
        </small>
      </fieldset>
    }
    <footer>
      <button type="button" on.click={on.close()}>"Cancel"</button>
      <button class="primary">"Save level"</button>
    </footer>
  </form>
}
