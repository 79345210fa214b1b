// Adds a variety from the back of its packet.
import unicode
import widgets/dialog
import ../rules/catalog { Crop, PacketDays, Total, Variety }
import ../rules/units { celsius }
import ../state/choices
import ../state/own_varieties

type DegreeDays = Int where 1 <= it <= 9999, "Give a whole number from 1 to 9999."

pub view VarietyDialog(on.close, on.add: Text) {
  var name = ""
  var crop = Crop.tomato
  var packet_days: PacketDays? = none
  var degree_days: DegreeDays? = none
  var problem: Text? = none

  live estimate = @packet_days.map(days => choices.scale.degree_days(@crop.total_for(days)))

  fn submit() {
    trimmed = unicode.trim(@name)
    if trimmed.is_empty() { return refuse("Give the variety a name.") }
    days = @packet_days else return refuse("Give the days to maturity from the packet.")
    total: Total = if @degree_days is some(known) {
      choices.scale.warmth(u16(known))
    } else {
      @crop.total_for(days)
    }

    variety = Variety { name: trimmed, crop: @crop, packet_days: days, total }
    if not own_varieties.add(variety) { return refuse("That variety is already in the catalog.") }
    on.add(variety.id())
  }

  fn refuse(reason: Str) { @problem = reason }

  // This kind of dialog ignores a click beside it, which would lose what she had typed.
  <dialog.AlertDialog class="variety-dialog" aria-label="Add a variety" on.close={on.close()}>
    <form on.submit={submit()} on.input={@problem = none}>
      <h2>"Add a variety"</h2>
      <label>"Name" <input autofocus maxlength="40" value={edit @name}/></label>
      <label>
        "Crop"
        <select value={edit @crop}>
          for choice in Crop.all { <option value={choice.name}>{choice.label}</option> }
        </select>
        <small class="crop-hint">
          "It grows above {choices.scale.show(celsius(@crop.base))}, and dies at {choices.scale.show(celsius(@crop.killed_at))}."
        </small>
      </label>
      <label>
        "Days to maturity on the packet" <input inputmode="numeric" value={edit @packet_days}/>
      </label>
      <label>
        "Degree-days in {choices.scale.symbol}, if you know them"
        <input inputmode="numeric" value={edit @degree_days}/>
        <small class="estimate">
          if @estimate is some(amount) {
            "Left blank, they're estimated at {amount.with_commas()}."
          } else {
            "Left blank, they're estimated from the packet."
          }
        </small>
      </label>
      if @problem is some(reason) { <p class="alert danger" role="alert">{reason}</p> }
      <footer>
        <button type="button" on.click={on.close()}>"Cancel"</button>
        <button class="primary">"Add it"</button>
      </footer>
    </form>
  </dialog.AlertDialog>
}
