// The bands of a scale of rates, each with a bar for its share of the fare.
import ../../share/refunds { Scale }
import ../../share/wording

pub view Bands(scale: Scale) {
  if scale.bands.is_empty() { <p class="muted">"No delay earns a refund."</p> }
  <dl class="bands">
    for band in scale.bands.sorted_by(it => it.from_minutes) key band.from_minutes {
      <div>
        <dt>"{wording.duration(band.from_minutes)} or more"</dt>
        <dd>"{band.percent}% back"</dd>
        <dd class="share" aria-hidden="true"><span style.width="{band.percent}%"></span></dd>
      </div>
    }
  </dl>
}
