// The side view of a tower that's being built.
import ../../share/survey { Survey }
import ../../src/building { Worksite }
import ./landscape { Landscape }
import ./masonry { Belfry, GroundLoads, LoadedStone }

pub view Elevation(site: Worksite, surveyed: Survey) {
  <figure class="framed">
    <Landscape plan={site.plan} class="elevation" role="img" aria-label="Side view of the tower">
      <Belfry plan={site.plan} is_raised={site.raised_at is not none}/>
      for reading in surveyed.readings key reading.stone.number { <LoadedStone reading={reading}/> }
      <GroundLoads loads={surveyed.on_ground}/>
    </Landscape>
    <Legend/>
  </figure>
}

view Legend() {
  <figcaption class="row muted">
    <span><i class="strain-light"></i>"Under half its limit"</span>
    <span><i class="strain-heavy"></i>"From 50%"</span>
    <span><i class="strain-critical"></i>"From 80%"</span>
    <span><i class="strain-light fresh"></i>"Fresh mortar"</span>
    <span>"▾ Load on the ground, in cwt"</span>
  </figcaption>
}
