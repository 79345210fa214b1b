// The file or the pasted rows that she hasn't used yet, and the scale that they're read in.
import icons { Icon }
import uploads
import ../../rules/units { Scale }
import ../../state/choices
import ../../weather/parsing/parse { Parsed, parse }
import ./preview { Preview }

const largest_file_megabytes = 30

// Rows that were pasted have no file's name. `likely` is the scale unless she chooses another.
type Offer =
  | nothing
  | refused(reason: Text)
  | understood(file_name: Text?, parsed: Parsed, likely: Scale)

// The rows in the box, and the scale that she chose for them, if she did.
data Pasted { rows: Text = "", scale: Scale? = none }

// This outlasts the dialog, since the rows may have been typed by hand.
var pasted = Pasted {}

// It previews whichever she gave last, the file or the rows.
pub view Draft(on.done) {
  var offer = Offer.nothing

  // The scale that she chose for the file, if she did. It goes with that file.
  var file_scale: Scale? = none

  task resume { consider_pasted() }

  fn consider(file_name: Text?, text: Str) {
    parsed = parse(text) catch problem {
      @offer = :refused(problem.message)
      return
    }

    likely = parsed.likely_scale(choices.scale)
    @offer = :understood(file_name, parsed, likely)
  }

  fn consider_pasted() {
    open_file.stop()
    if @pasted.rows.is_blank() {
      @pasted.scale = none
      @offer = :nothing
    } else {
      consider(none, @pasted.rows)
    }
  }

  action open_file(files: List<File>) {
    restart if running

    @offer = :nothing
    @file_scale = none
    [file] = files else {
      @offer = :refused("Put all the years in one file, and choose just that one.")
      return
    }

    if Files.size(file) > largest_file_megabytes * 1_000_000 {
      @offer = :refused("That file is over {largest_file_megabytes} MB, which is too large.")
    } else if await Files.read_bytes(file) is some(bytes) {
      // An old spreadsheet's ° isn't UTF-8, and nothing that matters is lost with it.
      consider(Files.name(file), bytes.utf8_lossy())
    } else {
      @offer = :refused("That file couldn't be opened.")
    }
  }

  <uploads.DropZone class="empty" on.files={open_file(value)}>
    <uploads.FileButton accept=".csv,.tsv,.txt" multiple={false} on.files={open_file(value)}>
      <Icon name={icons.upload}/>"Choose a CSV file"
    </uploads.FileButton>
    <small>"or drop one here"</small>
  </uploads.DropZone>
  <label>
    "Or paste rows from a spreadsheet"
    <textarea
      spellcheck="false"
      placeholder="date,low,high\n2024-01-01,-4.5,2.0\n2024-01-02,-6.1,0.5"
      value={edit @pasted.rows}
      on.input={consider_pasted()}
    ></textarea>
  </label>
  match @offer {
    :nothing => {}
    :refused(reason) => <p class="alert danger" role="alert">{reason}</p>
    :understood(some(file_name), parsed, likely) => <Preview
      name={file_name}
      parsed={parsed}
      scale={@file_scale else likely}
      on.scale={@file_scale = value}
      on.done={on.done()}
    />
    :understood(none, parsed, likely) => <Preview
      name="Pasted readings"
      parsed={parsed}
      scale={@pasted.scale else likely}
      on.scale={@pasted.scale = value}
      on.done={
        @pasted = Pasted {}
        on.done()
      }
    />
  }
}
