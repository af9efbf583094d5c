// The fields that say where a patch or a dig is.
import calls
import editing { Draft }
import icons { Icon }
import widgets/combobox
import ../../share/places { Spot, Street, Surface }
import ../../src/streets
import ./layout { Field }

pub view SpotFields(edit spot: Draft<Spot>) {
  <div class="address-fields">
    <Field label="House number" value={edit @spot.house} inputmode="numeric" required/>
    <StreetField street={edit @spot.street}/>
  </div>
  <fieldset class="choices">
    <legend>"What needs restoring?"</legend>
    for surface in Surface.all {
      <label>
        <input type="radio" value={surface} checked={edit @spot.surface}/>
        <SurfaceIcon surface={surface}/>
        {surface.label}
      </label>
    }
  </fieldset>
}

pub view StreetField(edit street: Draft<Street>) {
  live suggestions = Server.streets.suggest(@street.text())
  live shown = calls.keep_previous(@suggestions)

  <div>
    <label>
      "Street"
      <combobox.Combobox
        aria-label="Street"
        text={@street.text()}
        options={@shown.value else []}
        no_options=""
        form-part={edit @street}
        on.input={editing.enter(edit @street, value)}
        on.pick={editing.enter(edit @street, value)}
      >
        view row(name) { {name} }
      </combobox.Combobox>
    </label>
  </div>
}

pub view SurfaceIcon(surface: Surface) {
  match surface {
    :sidewalk => <Icon name={icons.footprints}/>
    :driveway => <Icon name={icons.car_front}/>
    :lawn => <Icon name={icons.sprout}/>
  }
}
