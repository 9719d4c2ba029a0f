// Small pictures of how the work is shared out, in one song and across them all.
import ../../share/parts { Part }
import ../../share/shades { Shade }
import ../../src/players { Chair }
import ../../src/songs { Report, Strip }

pub fn bars_with(strip: Strip, shade: Shade) -> Int {
  strip.stretches.filter(it => it.shade == shade).sum(it => it.bars.count())
}

// A whole song's chart in a few lines of pixels.
pub view MiniChart(strips: List<Strip>) {
  <div class="mini" aria-hidden="true">
    for strip in strips {
      <div class="meter">
        for stretch in strip.stretches key stretch.bars.first {
          <span class="shade-{stretch.shade.name}" style.flex-grow={stretch.bars.count()}></span>
        }
      </div>
    }
  </div>
}

// What each player thinks of their part, added up over the songs.
pub view Workloads(chairs: List<Chair>, reports: List<Report>) {
  fn total(part: Part, shade: Shade) -> Int {
    reports.sum(report => bars_with(report.strips[Int(part)], shade))
  }

  <ul class="workloads" aria-label="Bars in all the songs">
    for chair in chairs {
      <li class="card">
        <p class="who">
          <em>{chair.part.title}</em>" "<span>{chair.player?.name else "Empty chair"}</span>
        </p>
        <div class="meter" aria-hidden="true">
          for shade in Shade.all if total(chair.part, shade) > 0 {
            <span class="shade-{shade.name}" style.flex-grow={total(chair.part, shade)}></span>
          }
        </div>
        <p class="muted">
          "{total(chair.part, :awkward).with_noun("bar", "bars")} awkward, {total(chair.part, :idle)} idle"
        </p>
      </li>
    }
  </ul>
}
