// Where a hauler offers a load.
import widgets/dialog
import widgets/toasts
import ../../share/units { Volume }
import ../../src/board { Board }
import ../../src/hauling
import ./day_picker { DayPicker }
import ./layout { Field, LitersField }

pub view OfferForm(board: Board, on.close) {
  var typed_size = ""
  live liters = if @typed_size.to_int() is some(size) { Volume.of(size) } else { none }

  <dialog.Dialog aria-label="New offer" on.close={on.close()}>
    // allow(unchecked-edit): This only adds an offer, so it has no saved value to overwrite.
    <form
      on.submit={
        await Server.hauling.offer_load(board.currency, form)
        toasts.show("Your offer is on the plant's board.", kind: :success)
        await on.close()
      }
    >
      <h2>"New offer"</h2>
      <div class="field-pair">
        <LitersField label="Load size" name="liters" autofocus on.input={@typed_size = value}/>
        <Field
          label="Price of the load ({board.currency})"
          name="price"
          inputmode="decimal"
          required
        />
      </div>
      <DayPicker outlook={board.outlook} liters={@liters}/>
      <Field label="Note for the plant (optional)" name="note" autocomplete="off"/>
      <footer>
        <button type="button" on.click={on.close()}>"Cancel"</button>
        <button class="primary">"Send offer"</button>
      </footer>
    </form>
  </dialog.Dialog>
}
