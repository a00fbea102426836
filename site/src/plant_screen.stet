// The plant's settings.
import editing { Draft }
import widgets/combobox
import widgets/toasts
import ../../src/tank
import ./layout { Field, LitersField, Shell }
import ./setup_form { zone_option }

view PlantScreen() at "/plant" in Shell {
  live settings = await Server.tank.settings()
  var draft = Draft.of(@settings)
  var typed_zone = ""
  live zones = Server.tank.zones(@typed_zone)

  <title>"Plant"</title>
  <h1>"Plant"</h1>
  <form
    class="card short-form"
    edits={edit @draft}
    key="settings"
    on.submit={
      await Server.tank.change(form)
      toasts.show("The plant's settings have been saved.", kind: :success)
    }
  >
    <Field label="Plant's name" value={edit @draft.name} required/>
    <LitersField label="Tank size" value={edit @draft.capacity}/>
    <div>
      <LitersField label="Reserve" value={edit @draft.reserve}/>
      <small class="muted">"The water that should be left after each day's washing."</small>
    </div>
    <div>
      <Field label="Days to plan ahead" type="number" value={edit @draft.planning_days} required/>
      <small class="muted">
        "A load prevents a shortage if it covers one within this many days."
      </small>
    </div>
    <div>
      <label>
        "Time zone"
        <combobox.SelectField
          value={edit @draft.zone}
          options={@zones.map(names => names.map(zone_option))}
          saved={@settings.zone.map(zone_option)}
          on.search={@typed_zone = value}
          required
        />
      </label>
    </div>
    <Field label="Currency" value={edit @draft.currency} required maxlength="3"/>
    <button class="primary">"Save"</button>
  </form>
}
