// How the figures are reached, and what they leave out.
import ../rules/growth { ceiling }
import ../state/choices

pub view Method() {
  <footer class="method">
    <section>
      <h2>"Warmth, not days"</h2>
      <p>
        "A day gives a plant one degree-day for each degree that the mean of its low and its high is above the plant's base. Heat past {choices.scale.show(ceiling)} adds nothing. That's why each variety has the packet's days, and then the days that it typically took here when it did ripen."
      </p>
    </section>
    <section>
      <h2>"What counts as a success"</h2>
      <p>
        "The variety has to reach its total before a night that's cold enough to kill it, counting the day of sowing and the day of the harvest. A year that's missing even one reading is left out of both numbers."
      </p>
    </section>
    <section>
      <h2>"What this can't know"</h2>
      <p>
        "The totals are estimated from typical packets, and weren't measured. Rain, soil and day length aren't counted, the ground can be colder than the thermometer, and next year may be like none of these."
      </p>
    </section>
  </footer>
}
