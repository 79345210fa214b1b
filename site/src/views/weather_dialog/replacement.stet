// The choice to use the new rows on their own, in place of any record that she has.
import ../../rules/history { History }
import ../wording
import ./remarks { Remarks }

// `past` is what the rows make. `replaced` is the name of her record, if she has one.
pub view Replacement(past: History, replaced: Text?, remarks: [Text], on.choose) {
  <div class="replacement stack">
    match (replaced, past.counted.is_empty()) {
      (none, false) => <p role="status">{wording.coverage(past)}</p>
      (none, true) => <p class="alert danger" role="alert">
        "No year has a reading for every day, so there's nothing to count."
      </p>
      (some(_), _) => <p role="status">{on_their_own(past)}</p>
    }
    <Remarks lines={remarks}/>
    <button
      class.primary={replaced is none}
      disabled={past.counted.is_empty()}
      on.click={on.choose()}
    >
      if replaced is some(name) {
        "Use these in place of “{name}”"
      } else {
        "Use these temperatures"
      }
    </button>
  </div>
}

fn on_their_own(past: History) -> Text {
  if past.counted.is_empty() {
    return "On their own they have no whole year, so they can't replace your record."
  }

  "On their own: {wording.coverage(past)}"
}
