// The refund rates, which everyone may read.
import ../../share/refunds { Scale }
import ../../share/wording
import ../../src/rates
import ./layout { Shell }

view RatesScreen() at "/" in Shell {
  live listed = await Server.rates.list()

  <title>"Refund rates"</title>
  <header>
    <hgroup>
      <h1>"Refund rates"</h1>
      <p>"A journey gets the rates in force on the day that its train left."</p>
    </hgroup>
  </header>
  if @listed.is_empty() {
    <p class="empty">"No refund rates have been set. Claims wait until they are."</p>
  }
  for dated in @listed {
    <article class="card stack">
      <h2>"From {wording.full_day(dated.first_day)}"</h2>
      <Bands scale={dated.scale}/>
    </article>
  }
}

pub view Bands(scale: Scale) {
  if scale.bands.is_empty() { <p class="muted">"No delay earns a refund."</p> }
  <dl class="stats">
    for band in scale.bands.sorted_by(it => it.from_minutes) {
      <div><dt>"{wording.duration(band.from_minutes)} or more"</dt><dd>"{band.percent}%"</dd></div>
    }
  </dl>
}
