// What has happened on earlier calls, and a place to add a note.
import locale
import ../../src/call_sheet { SheetEntry }
import ./detail_card { ValueText }
import ./sheet_forms { SheetForm }
import ./wording

pub view HistoryPanel(pantry_id: Str, entries: [SheetEntry]) {
  <div class="card history">
    <h2>"History"</h2>
    <form
      id={SheetForm.note.id}
      on.submit={
        await Server.call_sheet.add_note(pantry_id, form)
        form.reset()
      }
    >
      <div>
        <textarea
          name="note"
          aria-label="Note for the team"
          placeholder="A note for the team, such as whom to ask for. Visitors don't see it."
          required
        ></textarea>
      </div>
      <button class="small">"Add note"</button>
    </form>
    if entries.is_empty() {
      <p class="muted">"Nobody has called yet."</p>
    } else {
      <ol tabindex="0" aria-label="Earlier calls">
        for entry in entries { <EntryRow entry={entry}/> }
      </ol>
    }
  </div>
}

view EntryRow(entry: SheetEntry) {
  <li>
    <p class="what"><strong>{entry.name}</strong>" {wording.event_text(entry.event)}"</p>
    match entry.event {
      :corrected(was, now) => {
        <del><ValueText value={was}/></del>
        <ins><ValueText value={now}/></ins>
      }
      :noted(note) => <p class="note">{note}</p>
      :added(special) => <ins>{wording.special_date_text(special, always_has_years: true)}</ins>
      :removed(special) => <del>{wording.special_date_text(special, always_has_years: true)}</del>
      else => {}
    }
    <small class="muted">{locale.date_time(entry.at)}</small>
  </li>
}
