// The calls to make, in the server's order, under a heading for each reason.
import icons { Icon }
import locale
import ../../src/account
import ../../src/call_list { ListedCall, Reason }
import ./clock
import ./freshness_badge { FreshnessBadge }
import ./layout { Layout }
import ./policy_screen { TimeZoneReminder }
import ./wording

table heading_for(reason: Reason) -> Str {
  :last_trustworthy      => "Last trustworthy pantry in its neighborhood"
  :neighborhood_has_none => "Neighborhood has nothing to show"
  :reported              => "Reported by a visitor"
  :neighborhood_at_risk  => "Neighborhood could lose every pantry"
  :hidden                => "Hidden from visitors"
  :aging                 => "Due for a check"
  :try_again_later       => "Try again later"
  :up_to_date            => "Up to date"
}

table explanation_for(reason: Reason) -> Str {
  :last_trustworthy      => "If one of these lapses, we have nowhere nearby to send people."
  :neighborhood_has_none => "One call could put the neighborhood back in the directory."
  :reported              => "We may be sending people to these for nothing."
  :neighborhood_at_risk  => "Every pantry that's shown there has aging hours or an aging address, or is closed for the coming week."
  :hidden                => "Each comes back once its hours and address are confirmed."
  :aging                 => "Visitors still see these, with a caution or no phone number."
  :try_again_later       => "These didn't answer a short while ago, so ring the others first."
  :up_to_date            => "These need no call yet."
}

view CallListScreen() at "/calls" in Layout {
  live me = await Server.account.profile()
  live all = await Server.call_list.get()
  live due_count = @all.count(call => call.reason is not :up_to_date)

  <title>"Call list"</title>
  <header>
    <hgroup>
      <h1>"Call list"</h1>
      if @due_count > 0 {
        <p>"{@due_count.with_noun("pantry needs", "pantries need")} a call. Start at the top."</p>
      }
    </hgroup>
  </header>
  if @me.is_coordinator { <TimeZoneReminder/> }
  if @all.is_empty() {
    <div class="empty">
      <p>"There's nobody to call until a coordinator lists a pantry."</p>
      if @me.is_coordinator {
        <a class="button primary" href="/new-pantry">"List a pantry"</a>
      }
    </div>
  } else if @due_count == 0 {
    <p class="empty"><Icon name={icons.party_popper}/>"Every pantry is up to date. Thank you!"</p>
  }
  for reason in Reason.all {
    if @all.any(call => call.reason == reason) {
      <div class="group group-{reason.name}">
        <hgroup><h2>{heading_for(reason)}</h2><p>{explanation_for(reason)}</p></hgroup>
        <ol>
          for index, call in @all if call.reason == reason {
            <CallRow call={call} place={index + 1}/>
          }
        </ol>
      </div>
    }
  }
}

view CallRow(call: ListedCall, place: Int) {
  <li class="call">
    <span class="place">
      if call.reason is :up_to_date { <Icon name={icons.check}/> } else { "{place}" }
    </span>
    <div class="who">
      <a href="/pantries/{call.id}">{call.name}</a>
      <small>"{call.neighborhood} · {call.phone}"</small>
    </div>
    <div class="questions">
      for question in call.questions {
        <FreshnessBadge freshness={question.freshness} subject={question.detail.label}/>
      }
      for detail in call.reported { <span class="badge danger">"{detail.label} reported"</span> }
      if call.closed_through is some(date) {
        <span class="badge closed">"Closed through {locale.date(date, :month_and_day)}"</span>
      }
      if call.is_last and call.reason is :up_to_date {
        <span class="badge">"Last in {call.neighborhood}"</span>
      }
    </div>
    <div class="progress">
      if call.waits_until is some(end) {
        <strong class="wait">"Try again after {locale.moment_time(end)}"</strong>
      }
      if call.shown_until is some(deadline) {
        verb = if clock.now < deadline { "Will be hidden" } else { "Hidden" }
        <span class="deadline">"{verb} {wording.day_from_now(deadline, clock.now)}"</span>
      }
      if call.line is :busy(name) {
        <strong class="on-the-line">"{name} is calling now"</strong>
      } else if call.line is :mine {
        <strong class="on-the-line">"You're calling now"</strong>
      } else if call.latest is some(entry) {
        <small>
          "{entry.name} {wording.event_text(entry.event)}, "
          <time datetime="{entry.at}" title={locale.date_time(entry.at)}>
            {locale.relative_time(min(entry.at, clock.now), clock.now)}
          </time>
        </small>
      } else {
        <small>"Never called"</small>
      }
    </div>
    <Icon name={icons.chevron_right} class="go"/>
  </li>
}
