// The number to ring, and the buttons that tell the rest of the team how the call is going.
import icons { Icon }
import router
import widgets/dialog
import ../../src/callers { Line }
import ../../src/call_sheet
import ./phone_link { PhoneLink }

pub view Dialer(pantry_id: Str, phone: Str, line: Line, has_unsaved_work: Bool) {
  // Stet keeps what's typed when a link is followed, but takes `router.push` for a Cancel.
  fn may_leave() -> Bool {
    not has_unsaved_work
      or await dialog.confirm(
        "Leave without saving?",
        "You've begun a note, a correction or a special date that hasn't been saved.",
        accept: "Leave without saving",
        decline: "Stay here",
        is_destructive: true,
      )
  }

  fn finish() {
    if not await may_leave() { return }
    await Server.callers.finish(pantry_id)
    router.push("/calls")
  }

  fn give_up() {
    if not await may_leave() { return }
    await Server.call_sheet.log_no_answer(pantry_id)
    router.push("/calls")
  }

  <div class="card dialer">
    <div class="number"><Icon name={icons.phone}/><PhoneLink phone={phone}/></div>
    <p role="status" class={if line is :busy(_) { "alert warning" } else { "muted" }}>
      match line {
        :free => "Tell the team that you're calling, so that nobody else rings too."
        :mine => "The team can see that you're calling. Read each detail out, and confirm only those that you've asked about."
        :busy(name) => "{name} is calling this pantry now."
      }
    </p>
    <div class="row">
      match line {
        :free => <button class="primary" on.click={await Server.callers.start(pantry_id)}>
          "I'm calling now"
        </button>
        :mine => <button class="primary" on.click={await finish()}>"Finish the call"</button>
        :busy(_) => {}
      }
      <button on.click={await give_up()}><Icon name={icons.phone_missed}/>"No answer"</button>
    </div>
  </div>
}
