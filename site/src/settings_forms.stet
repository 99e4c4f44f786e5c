// The forms that set up the class and change its settings.
import editing { Draft }
import locale
import text_search
import widgets/combobox { Option }
import widgets/toasts
import ../../src/classroom { Settings }
import ./layout { Field }

pub view SetUpForm(on.submit: Settings) {
  live zones = Server.classroom.zones()
  var search = ""
  var device_zone = locale.zone_name()

  // allow(unchecked-edit): nothing is saved yet, and the device's zone is only a suggestion.
  <form class="short-form" on.submit={await on.submit(form)}>
    <Field label="Name of the class" name="name" placeholder="Room 12" required/>
    <div>
      <label>
        "The school's time zone"
        <combobox.SearchableSelect
          name="zone"
          options={@zones.map(all => matching(all, @search))}
          initial={@device_zone.map(zone_option)}
          on.search={@search = value}
        />
      </label>
    </div>
    <button class="primary">"Set up my class"</button>
  </form>
}

pub view SettingsForm(settings: Settings) {
  live zones = Server.classroom.zones()
  var search = ""
  var draft = Draft.of(settings)

  // A form that edits needs a key to say which record it's for. There's only one class, so any
  // constant will do.
  <form
    class="short-form"
    edits={edit @draft}
    key={1}
    on.submit={
      await Server.classroom.update(form)
      toasts.show("Saved", kind: :success)
    }
  >
    <Field label="Name of the class" value={edit @draft.name} required/>
    <div>
      <label>
        "The school's time zone"
        <combobox.SelectField
          value={edit @draft.zone}
          options={@zones.map(all => matching(all, @search))}
          saved={settings.zone.map(zone_option)}
          on.search={@search = value}
        />
      </label>
    </div>
    <button class="primary">"Save"</button>
  </form>
}

fn zone_option(zone: Text) -> Option { Option { value: zone, label: zone.replace("_", " ") } }

fn matching(zones: [Text], search: Str) -> List<Option> {
  zones.map(zone_option).filter(option => text_search.contains(option.label, search))
}
