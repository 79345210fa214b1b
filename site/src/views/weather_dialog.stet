// Takes the grower's own temperatures, and shows what was made of them before they're used.
import browser
import widgets/dialog
import ../state/choices
import ../state/own_weather
import ../weather/example
import ./weather_dialog/draft { Draft }

pub view WeatherDialog(on.close) {
  <dialog.Dialog class="weather-dialog stack" aria-label="Your temperatures" on.close={on.close()}>
    <h2>"Your temperatures"</h2>
    <p>
      if own_weather.weather is none {
        "Give a low and a high for every day of at least one whole year, from a weather service or your own thermometer. They stay in this browser."
      } else {
        "Give a low and a high for each day that you want to add, or for at least one whole year to replace what you have. They stay in this browser."
      }
    </p>
    <Draft on.done={on.close()}/>
    <footer class="row">
      <button class="link" on.click={download_example()}>"Download an example"</button>
      if own_weather.weather is not none {
        <button
          class="link"
          on.click={
            own_weather.replace_with(none)
            on.close()
          }
        >
          "Forget my temperatures"
        </button>
      }
      <button class="end" on.click={on.close()}>"Close"</button>
    </footer>
  </dialog.Dialog>
}

fn download_example() {
  text = example.write(choices.made_up_place.readings(), choices.scale)
  Files.download(File([text], "made-up-temperatures.csv"))
}
