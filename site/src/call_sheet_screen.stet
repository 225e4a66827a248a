// The screen that a volunteer has open while they phone a pantry.
import icons { Icon }
import ../../src/account
import ../../src/call_sheet
import ../../src/pantries { Visibility }
import ./detail_card { DetailCard }
import ./dialer { Dialer }
import ./history_panel { HistoryPanel }
import ./layout { Layout }
import ./sheet_forms { SheetForm }

view CallSheetScreen(id: Text) at "/pantries/{id}" in Layout {
  live me = await Server.account.profile()
  live sheet = await Server.call_sheet.get(id)
  live has_unsaved_work = SheetForm.all.any(it => it.has_unsaved_typing())

  <title>{@sheet.name}</title>
  <header>
    <hgroup><h1>{@sheet.name}</h1><p>{@sheet.neighborhood}</p></hgroup>
    if @me.is_coordinator {
      <a class="button ghost" href="/pantries/{id}/edit"><Icon name={icons.pencil}/>"Edit"</a>
    }
    <a class="button" href="/calls"><Icon name={icons.arrow_left}/>"Back to the call list"</a>
  </header>
  <VisibilityNotice visibility={@sheet.visibility}/>
  <div class="sheet">
    <Dialer
      pantry_id={id}
      phone={@sheet.phone}
      line={@sheet.line}
      has_unsaved_work={@has_unsaved_work}
    />
    <ul class="details">
      for shown in @sheet.details key shown.seen.detail {
        <DetailCard
          shown={shown}
          special_dates={@sheet.special_dates}
          today={@sheet.today}
          is_locked={@sheet.visibility is :retired}
        />
      }
    </ul>
    <HistoryPanel pantry_id={id} entries={@sheet.history}/>
  </div>
}

view VisibilityNotice(visibility: Visibility) {
  match visibility {
    :shown => <p class="alert success">"Visitors can see this pantry."</p>
    :hidden => <p class="alert warning">
      "Visitors can't see this pantry until its hours and address are both confirmed."
    </p>
    :retired => <p class="alert">"A coordinator has taken this pantry off the directory."</p>
  }
}
