// The ropes that this game has had so far, any of which can be watched again.
import widgets/dialog
import ../../share/showdown { Showdown }
import ./payouts { Payouts }
import ./undoing { Undoing }
import ./wording { signed }

pub view EarlierRopes(showdowns: List<Showdown>, my_id: Str) {
  var opened: Int? = none

  if not showdowns.is_empty() {
    <div class="row earlier" role="group" aria-label="Earlier ropes">
      for at, shown in showdowns key at {
        <button class="small" on.click={@opened = at}>{summary(at + 1, shown, my_id)}</button>
      }
    </div>
  }
  if @opened is some(at) and showdowns.get(at) is some(shown) {
    <dialog.Dialog class="replay" aria-label="Rope {at + 1}" on.close={@opened = none}>
      <div class="stack">
        <Undoing title="Rope {at + 1}" shown={shown} my_id={my_id} starts_at_end={false}/>
        <Payouts shown={shown} my_id={my_id} is_paid={true}/>
        <div class="row centered"><button on.click={@opened = none}>"Close"</button></div>
      </div>
    </dialog.Dialog>
  }
}

fn summary(number: Int, shown: Showdown, my_id: Str) -> Text {
  my_gain = shown.payout_to(my_id)?.gain else 0
  "Rope {number}: {shown.outcome.name}" + (if my_gain == 0 { "" } else { ", {signed(my_gain)}" })
}
