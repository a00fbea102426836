// The forms that change the washing plan.
import editing { Draft }
import widgets/dialog
import widgets/toasts
import ../../share/wording { day_text, liters_text, weekdays }
import ../../src/plant { Week }
import ../../src/washing { Need, WashingDay }
import ./layout { Field, LitersField }

pub view RoutineForm(routine: Week) {
  var draft = Draft.of(routine)

  <form
    class="card"
    edits={edit @draft}
    key="routine"
    on.submit={
      await Server.washing.set_routine(form)
      toasts.show("The usual week has been saved.", kind: :success)
    }
  >
    <h2>"The usual week"</h2>
    <p class="muted">
      "A new routine starts tomorrow. Today can be changed by itself, in the table below."
    </p>
    <div class="week">
      for index, weekday in weekdays key index {
        <LitersField label={weekday} value={edit @draft[index]}/>
      }
    </div>
    <footer><button class="primary">"Save the week"</button></footer>
  </form>
}

pub view DayForm(washing: WashingDay, on.close) {
  var draft = Draft.of(washing.need)

  <dialog.Dialog aria-label="One day's washing" on.close={on.close()}>
    <form
      edits={edit @draft}
      key={washing.day}
      on.submit={
        await Server.washing.set_day(washing.day, form)
        await on.close()
      }
    >
      <h2>"Washing on {day_text(washing.day)}"</h2>
      <LitersField label="Water needed" value={edit @draft.liters} autofocus/>
      <Field label="Reason (optional)" placeholder="Dust storm" value={edit @draft.reason}/>
      <div>
        <button type="button" class="link" on.click={@draft.set(Need { liters: washing.usual })}>
          "Use the usual {liters_text(washing.usual)}"
        </button>
      </div>
      <footer>
        <button type="button" on.click={on.close()}>"Cancel"</button>
        <button class="primary">"Save"</button>
      </footer>
    </form>
  </dialog.Dialog>
}
