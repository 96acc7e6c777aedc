// The drawings of a nomination's progress.
import ../../share/standing { Standing }
import ../../share/tally { Tally }

pub view StandingBadge(standing: Standing) {
  <span class="badge {standing.tone}">{standing.label}</span>
}

pub view Meters(tally: Tally) {
  <div class="meters">
    <Meter
      label="Supporters"
      confirmed={tally.confirmed.heads}
      possible={tally.possible.heads}
      needed={tally.needed.heads}
    />
    <Meter
      label="Branches"
      confirmed={tally.confirmed.branches.size}
      possible={tally.possible.branches.size}
      needed={tally.needed.branches}
    />
  </div>
}

// There's a cell for each one that's needed.
view Meter(label: Str, confirmed: Int, possible: Int, needed: Int) {
  <div class="meter">
    <span class="muted">{label}</span>
    <span class="cells" class.dense={needed > 30} aria-hidden="true">
      for i in 0..needed {
        <i
          class={
            if i < confirmed { "confirmed" } else if i < possible { "possible" } else { "missing" }
          }
        ></i>
      }
    </span>
    <b>
      "{min(confirmed, needed)} of {needed}"
      if confirmed > needed { <small class="muted">" +{confirmed - needed}"</small> }
    </b>
  </div>
}

pub view Legend() {
  <p class="legend muted" aria-hidden="true">
    <span><i class="confirmed"></i>"Confirmed"</span>
    <span><i class="possible"></i>"Could still confirm"</span>
    <span><i class="missing"></i>"No name for it"</span>
  </p>
}
