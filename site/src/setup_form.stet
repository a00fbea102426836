// What the first planner sees, before there's a tank to plan for.
import locale
import widgets/combobox
import ../../src/tank
import ./layout { Field, LitersField }

pub view SetupForm() {
  var typed_zone = ""
  live zones = Server.tank.zones(@typed_zone)

  <header>
    <hgroup>
      <h1>"Set up the plant"</h1>
      <p>"Haulers can offer loads as soon as this is saved."</p>
    </hgroup>
  </header>

  // allow(unchecked-edit): The zone and the currency are only suggestions, and nothing is saved yet.
  <form class="card short-form" on.submit={await Server.tank.set_up(form)}>
    <Field label="Plant's name" name="name" required autocomplete="off"/>
    <LitersField label="Tank size" name="capacity"/>
    <LitersField label="Washing water per day" name="daily_need"/>
    <LitersField label="Level now" name="level"/>
    <label>
      <input type="checkbox" name="is_after_washing"/> "Today's washing is already done"
    </label>
    <div>
      <label>
        "Time zone"
        <combobox.SearchableSelect
          name="zone"
          options={@zones.map(names => names.map(zone_option))}
          initial={zone_option(locale.zone_name() else "UTC")}
          on.search={@typed_zone = value}
          required
        />
      </label>
    </div>
    <Field label="Currency" name="currency" value="USD" required maxlength="3"/>
    <button class="primary">"Open the board"</button>
  </form>
}

pub fn zone_option(zone: Text) -> combobox.Option {
  combobox.Option { value: zone, label: zone.replace("_", " ") }
}
