// The page's title, and the choice of weather.
import icons { Icon }
import ../rules/units { Scale }
import ../state/choices
import ../state/derived
import ../state/own_weather
import ../weather/made_up { Place }
import ./weather_dialog { WeatherDialog }
import ./wording

pub view Masthead() {
  var is_importing = false

  <header class="masthead">
    <hgroup>
      <h1>"Seeds that ripen in time"</h1>
      <p>"Drag the sowing date, and see what past years would have ripened before the frost."</p>
    </hgroup>
    <div class="source">
      <div class="row">
        <select aria-label="Weather" value={derived.place} on.change={choices.set_place(value)}>
          if own_weather.weather is some(own) { <option value="">{own.name}</option> }
          for place in Place.all {
            <option value={place.name}>"{place.label} (made up)"</option>
          }
        </select>
        <button on.click={@is_importing = true}>
          <Icon name={icons.thermometer}/>"Use my own"
        </button>
        <div class="segmented" role="group" aria-label="Scale">
          for scale in Scale.all {
            <button aria-pressed={scale == choices.scale} on.click={choices.set_scale(scale)}>
              {scale.symbol}
            </button>
          }
        </div>
      </div>
      // A narrow list cuts its own "(made up)" off.
      if derived.place is not none {
        <p class="made-up">"This weather is made up. Use your own before you order seed."</p>
      }
      <p class="coverage">{wording.coverage(derived.past)}</p>
    </div>
  </header>
  if @is_importing { <WeatherDialog on.close={@is_importing = false}/> }
}
