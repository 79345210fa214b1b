// The two things that a grower sets, which are the sowing date and how sure she wants to be.
import ../rules/reliability { Demand }
import ../state/choices
import ../state/derived
import ./drawing { Layer, skyline }
import ./scrubber { Scrubber }

pub view CatalogControls() {
  <section class="controls" aria-label="Sowing date and reliability">
    <SowingCalendar/>
    <DemandSlider lead="Keep what ripened in at least"/>
  </section>
}

view SowingCalendar() {
  live frosts = derived.past.frosts_by_day()
  live total = derived.verdicts.size
  live kept = derived.kept.size

  <div class="sowing">
    <div class="sowing-top">
      <h2 class="headline">
        "Sown on {derived.calendar.long_date(choices.sown)}, "
        <strong>"{@kept} of {@total}"</strong>
        if @kept == 1 { " ripens in time" } else { " ripen in time" }
      </h2>
      <ul class="legend">
        <li><i class="swatch frost"></i>"Frosty nights"</li>
        <li><i class="swatch leaf"></i>"Varieties that ripen"</li>
      </ul>
    </div>
    <Scrubber label="Sowing date">
      <Layer height={derived.counted}>
        <path class="frost-hills" d={skyline(@frosts, derived.counted)}/>
      </Layer>
      <Layer height={@total}>
        <path class="green-hill" d={skyline(derived.kept_by_day, @total)}/>
      </Layer>
    </Scrubber>
  </div>
}

pub view DemandSlider(lead: Str) {
  fn demand(ripe: Int) {
    choices.set_demand(Demand {
      ripe: u16(ripe.clamp(1, derived.counted)),
      out_of: u16(derived.counted),
    })
  }

  <div class="demand">
    <p class="demand-text">
      "{lead} "
      <strong>"{derived.needed} of {derived.counted.with_noun("season", "seasons")}"</strong>
    </p>
    <input
      type="range"
      aria-label="Seasons that must ripen"
      min="1"
      max={derived.counted}
      disabled={derived.counted <= 1}
      value={derived.needed}
      on.input={demand(value)}
    />
    <div class="demand-ends" aria-hidden="true">
      <span>"A gamble"</span><span>"Every year"</span>
    </div>
  </div>
}
