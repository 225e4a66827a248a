// Where a coordinator says how long each detail stays trustworthy.
import calls
import editing { Draft }
import locale
import text_search
import widgets/combobox { Option }
import widgets/toasts
import ../../share/freshness { Days, fresh_for }
import ../../src/policy
import ./layout { Layout }

view PolicyScreen() at "/settings" in Layout {
  live saved = await Server.policy.get()
  var draft = Draft.of(@saved).preset((edit new) => {
    if @saved.time_zone is none { new.time_zone.set(locale.zone_name()) }
  })

  <title>"Settings"</title>
  <header>
    <hgroup>
      <h1>"Settings"</h1>
      <p>"A change applies at once, even to details that were confirmed earlier."</p>
    </hgroup>
  </header>
  <form
    class="card roomy"
    edits={edit @draft}
    key={1}
    on.submit={
      await Server.policy.set(form)
      toasts.show("Settings saved", kind: :success)
    }
  >
    <h2>"How long a confirmation lasts"</h2>
    <PeriodField label="Hours" days={edit @draft.hours} lapse="Pantry hidden"/>
    <PeriodField label="Addresses" days={edit @draft.address} lapse="Pantry hidden"/>
    <PeriodField label="Phone numbers" days={edit @draft.phone} lapse="Number hidden"/>
    if (@draft.hours.value(), @draft.address.value()) is (some(hours), some(address)) {
      <Effect hours={hours} address={address}/>
    }
    <h2>"Where the pantries are"</h2>
    <ZoneField zone={edit @draft.time_zone}/>
    <footer><button class="primary">"Save"</button></footer>
  </form>
}

view PeriodField(label: Str, edit days: Draft<Days>, lapse: Str) {
  <div class="period">
    <div>
      <label>
        {label}
        <span class="input">
          <input aria-label={label} inputmode="numeric" value={edit @days} required/>
          <span>"days"</span>
        </span>
      </label>
    </div>
    if @days.value() is some(count) {
      <ol class="timeline" aria-label="What visitors see of {label}">
        <li>"Shown"</li>
        <li>"Caution after {length_text(fresh_for(count))}"</li>
        <li>{lapse}</li>
      </ol>
    }
  </div>
}

fn length_text(length: Duration) -> Text {
  (days, hours) = (length / 24h, length / 1h % 24)
  if hours == 0 { days.with_noun("day", "days") } else { locale.duration(length) }
}

// A shorter period can empty the directory, so this says what saving would do.
view Effect(hours: Days, address: Days) {
  live latest = Server.policy.effect_of(hours, address)
  live kept = calls.keep_previous(@latest)

  if @kept.value is some(effect) and effect.would_show != effect.shown {
    <p class="alert" class.warning={effect.would_show < effect.shown} role="status">
      "Visitors would see {effect.would_show.with_noun("pantry", "pantries")}, where they now see {effect.shown}."
    </p>
  }
}

view ZoneField(edit zone: Draft<Text?>) {
  var typed = ""
  live names = Server.policy.time_zones()
  live matches =
    @names.map(all => all.map(zone_option).filter(it => text_search.contains(it.label, @typed)))

  <div>
    <label>
      "Time zone"
      <combobox.SelectField
        aria-label="Time zone"
        value={edit @zone}
        options={@matches}
        saved={@zone.value().map(zone_option)}
        on.search={@typed = value}
      />
      <small>
        "Type a large city near you. Visitors aren't told what's open now until this is saved."
      </small>
    </label>
  </div>
}

fn zone_option(name: Text) -> Option { Option { value: name, label: name.replace("_", " ") } }

// The coordinator's first screen has this, until they've been to the settings.
pub view TimeZoneReminder() {
  live saved = Server.policy.get()

  if @saved is some(current) and current.time_zone is none {
    <p class="alert warning">
      <span>
        <a href="/settings">"Choose a time zone"</a>
        ", so that visitors can be told what's open now."
      </span>
    </p>
  }
}
