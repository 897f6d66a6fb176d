// The cooperative's fee, which a manager can change.
import editing { Draft }
import widgets/dialog
import ../../share/amounts { Fee }
import ../../src/fees
import ./layout { AmountField }
import ./words { dollars }

pub view FeeCard(fee: Fee, may_edit: Bool) {
  var is_editing = false

  <div class="card action-card">
    <div class="stack">
      <h2 id="fee">"The fee is {dollars(fee)} a ton"</h2>
      <p class="muted">
        "The cooperative takes it from each ton that a farmer sells, at any depot. Mills pay nothing on top of the day's price."
      </p>
    </div>
    if may_edit {
      <button on.click={@is_editing = true}>"Change the fee"</button>
    }
  </div>
  if @is_editing { <FeeDialog fee={fee} on.close={@is_editing = false}/> }
}

view FeeDialog(fee: Fee, on.close) {
  var draft = Draft.of(fee)

  <dialog.Dialog aria-labelledby="fee-heading" on.close={on.close()}>
    <form
      edits={edit @draft}
      key={1}
      on.submit={
        await Server.fees.update(form)
        on.close()
      }
    >
      <h2 id="fee-heading">"The cooperative's fee"</h2>
      <p class="muted">
        "A new fee counts from the next close, even for offers that are already in. Past trades keep the fee they had."
      </p>
      <AmountField label="Fee on each ton sold" unit="$ a ton" value={edit @draft}/>
      <footer>
        <button type="button" on.click={on.close()}>"Cancel"</button>
        <button class="primary">"Save"</button>
      </footer>
    </form>
  </dialog.Dialog>
}
